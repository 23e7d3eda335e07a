// How long a puzzle stays open.
pub table Term | label: Str   | length: Duration {
  hour         | "An hour"    | 1h
  day          | "A day"      | 24h
  three_days   | "Three days" | 72h
  week         | "A week"     | 168h
  month        | "30 days"    | 720h
}
