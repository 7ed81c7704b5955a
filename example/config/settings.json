{
  "company": "Peak Solar",
  "email": "office@peak.example",
  "phone": "555-0100",
  "utc_offset_hours": -5
}
