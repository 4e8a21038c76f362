{
  "name": "acme",
  "statuses": {"open": "todo", "fixed": "done"},
  "authors": {"ann": "ann.lee", "bob": "robert"},
  "settle_seconds": 1
}
