// What the routes that take thousands of tests at once have in common.
import error
import server/http

// Other writers wait while a batch is saved, so a larger suite is sent in several.
pub const max_size = 20_000

// For a route that goes through a batch's rows.
pub const work_options = http.Options { time_limit: 120s, cpu: 2s }

// For one that's sent a batch. There's room for a full one with every field at its longest, unless
// its JSON is mostly escapes.
pub const upload_options = http.Options { ..work_options, max_body: 32 << 20 }

// Fails if an id comes twice, since one of the two would be ignored. `list` is the list's field.
pub fn check_distinct(list: Str, ids: [Str]) {
  claim succeeds == ids.all_distinct(id => id)

  var seen = Set<Text>()
  for index, id in ids {
    invariant every earlier in seen { ids[..index].has(earlier) }

    if seen.has(id) {
      twice = error.bad_request("is listed twice", code: "duplicate_test")
      fail error.with_field(twice, "{list}[{index}]")
    }

    seen.add(id)
  }
}
