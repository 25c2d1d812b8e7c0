// Stops uploads while there's still memory to review and to delete runs.
//
// The store refuses every addition once 75% of memory is in use, and by then a request can hardly
// get any for its work. The margins here are measured back from 70%, and test/any_uploads.py checks
// that they're enough.
import error
import runtime
import semaphore
import tasks
import server/config
import server/http { Request, Response, SignedIn }
import ./access { Action }
import ./state { database }

// Approving the largest group takes about this much while it runs, and deleting a run takes less.
const for_largest_review = 96 << 20

// For the explanations, decisions and corrected references that come after uploads have stopped.
const for_saved_reviews = 32 << 20

// No test, change or group's copy of a limit takes more than this when it's saved.
const for_one_row = 1024

// Reading and saving a batch takes about this many times its size.
const copies_of_body = 5

// A smaller server would have no room for any upload, so there the margins shrink with its memory.
const smallest_server = 512 << 20

fn has_spare(bytes: Int) -> Bool {
  limit = min(runtime.read(:memory_limit) else smallest_server, smallest_server)
  config.has_memory_for_growth(bytes * limit / smallest_server)
}

// Whether this many more rows may be saved. A change to the store can't ask, so ask just before it.
// Refuse inside it, so that a repeat of an upload that was saved still gets its reply.
pub fn fits(rows: Size) -> Bool {
  has_spare(for_largest_review + for_saved_reviews + rows * for_one_row)
}

pub fn refusal() -> error.Error {
  short = error.new(507, "the memory that's left is kept for reviews", code: "memory")
  error.with_client_message(short, "memory is short, so nothing was saved")
}

// Only a few uploads are worked on at once. Otherwise a crowd of them could use up the margins with
// their work, or all be told that they fit before any was saved.
pub locked port Turns = semaphore.Semaphore

pub fn new_turns() -> semaphore.Semaphore { semaphore.Semaphore.new(4) }

// Runs `upload`, unless there's no room even to read its batch.
pub fn take_turn(
  caller: SignedIn<Text>,
  request: Request,
  action: Action,
  body: http.Body,
  upload: fn() -> Response fails error.Error,
) -> Response {
  semaphore.with_permit(Turns, () => {
    if has_spare(max(for_largest_review, copies_of_body * body.bytes.size)) { return upload() }

    access.permit(caller.role, action)
    refuse_unless_repeated(caller, request)
  }) catch tasks.CancelReason(_) {
    fail error.unavailable("other uploads took too long")
  }
}

// With memory full, the store may have no room even to look for a repeat, and says so with 503.
fn refuse_unless_repeated(caller: SignedIn<Text>, request: Request) -> Response {
  database.write(request, caller, (_, _) => fail refusal()) catch error.Error { status: 503, .. } {
    fail refusal()
  }
}

// Whether the server itself turned an upload's large body away, as it does with memory full.
pub fn is_upload_turned_away(request: Request, failure: error.Error) -> Bool {
  is_upload = request.method == "POST" and (request.path == "/runs" or request.path == "/tests")
  is_upload and failure.cause is :no_memory and failure.had_no_effect()
}
