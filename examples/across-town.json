{
  "date": "2027-01-07",
  "route": [
    {"line": "Shore", "from": "Harbor", "to": "Westgate"},
    {"line": "Red", "from": "Westgate", "to": "Eastgate"},
    {"line": "Ridge", "from": "Eastgate", "to": "College"}
  ]
}
