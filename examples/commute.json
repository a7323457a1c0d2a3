{
  "date": "2027-01-07",
  "rider": "child",
  "route": [
    {"line": "Shore", "from": "Harbor", "to": "Westgate", "express": "Seagull"},
    {"line": "Red", "from": "Westgate", "to": "Eastgate"},
    {"line": "Ridge", "from": "Eastgate", "to": "College"}
  ],
  "passes": [
    {
      "first_day": "2027-01-01",
      "last_day": "2027-03-31",
      "route": [{"line": "Red", "from": "Westgate", "to": "Museum"}]
    }
  ]
}
