// What the routes that take thousands of tests at once have in common.
import error
import server/http

// Other writers wait while a batch is saved, so a larger suite is sent in several.
pub const max_size = 20_000

// There's room for a full batch with every field at its longest.
pub const options = http.Options { max_body: 32 << 20, time_limit: 120s, cpu: 2s }

// Fails if an id comes twice, since one of the two would be ignored. `list` is the list's field.
pub fn check_distinct(list: Str, ids: [Str]) {
  var seen = Set<Text>()
  for index, id in ids {
    if seen.has(id) {
      twice = error.bad_request("is listed twice", code: "duplicate_test")
      fail error.with_field(twice, "{list}[{index}]")
    }

    seen.add(id)
  }
}
