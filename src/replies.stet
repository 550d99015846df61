// Tells a finished reply from one that only has a status of success.
import error
import json { Json }
import web

// A 202 means that the work is still pending, and a 206 that this is just a part of the result.
pub fn is_unfinished(status: u16) -> Bool { status is 202 | 206 }

data Remarks is Json { error: json.RawJson? }

// The error's own words aren't passed on, since they may have the token.
pub fn refuse_unfinished(success: web.Response) {
  if is_unfinished(success.status) {
    fail error.other("the reply's status was {success.status}, so it isn't finished")
  }

  reported = success.parse_json<Remarks>().error else return
  if reported.text() is not "null" | "false" | `""` {
    fail error.other("the reply reported an error")
  }
}
