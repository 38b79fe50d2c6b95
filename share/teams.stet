// The teams that a pause hurts.
pub table Team | label: Str {
  agents       | "Cash agents"
  merchants    | "Merchants"
  bills        | "Bill payments"
}
