// Where a piece is once it has been logged, and the notes that follow it to its customer.
import fields

// A piece is `waiting` until its oven is started, and is then `in_oven` until that's opened.
pub type Place = waiting | in_oven | on_rack | collected | cracked(why: Text) | taken_out(why: Text)
pub Place is fields.Fields
