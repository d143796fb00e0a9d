// Entries and loads as they're saved, for tests that need no server.
import ../share/oven { Limits }
import ../share/samples { piece_of }
import ./load { Entry, Load, Signature, Strike }

pub fn entry_by(id: Str, thickness: Int) -> Entry {
  Entry {
    piece: piece_of("Vase", thickness),
    written: Signature { by: :member(id), at: Moment.epoch() },
  }
}

pub fn struck(entry: Entry) -> Entry {
  Entry { ..entry, strike: Strike { reason: :withdrawn, at: Moment.epoch() } }
}

pub fn load_of(entries: List<Entry>) -> Load {
  Load { oven_id: "bertha", number: 1, limits: Limits { places: 4, thickness: 50 }, entries }
}
