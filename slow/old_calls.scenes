// two_builds.inc copies this to src/old_calls.tests, for the scenes here to share.
import server/scenarios { Call, TestClient }
import ../share/piece { Piece }
import ./entries { Placing }

// Logs a piece of whole millimetres on any build. One from before readings refuses today's call,
// since it takes the thickness as a number.
pub fn log(blower: TestClient, load_id: Str, piece: Piece, warned_of: List<Size> = []) {
  call = blower.new_call(Server.entries.log(Placing { load_id, warned_of }, piece))
  reply = call.send()
  if reply.status() == 200 { return }
  expect reply.text_at("message") == "piece.thickness: must be a whole number"
  body = call.body.replace("\"{piece.thickness}\"", "{piece.thickness}")
  expect Call { ..call, body }.send().status() == 200
}
