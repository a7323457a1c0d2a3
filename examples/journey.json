{"date": "2027-01-08", "from": "Harbor", "to": "College"}
