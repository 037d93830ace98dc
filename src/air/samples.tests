// Values that the tests of several modules share.
import ./standard { Standard }

pub const standard_json: [u8] = embed "../../example/standard.json"

pub fn delhi() -> Standard {
  Standard.parse(standard_json) catch e { panic("the example is a valid standard: {e}") }
}
