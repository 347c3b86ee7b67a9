// Where the cloth is in its round: on the table, in the vat, dripping over it, coming undone, or on
// the line.
pub type Phase = tying | soaking | lifted | opening | hanging
