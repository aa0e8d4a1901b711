// What the hand can hold.

pub table Tool | label: Str {
  stick        | "Drip"
  signet       | "Press"
}
