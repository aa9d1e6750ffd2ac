{
  "hosts": {"rack": "127.0.0.1"},
  "services": {"db": {"size": 1, "start_seconds": 10}},
  "demos": {
    "crm": {"size": 2, "start_seconds": 60, "services": ["db"]},
    "wiki": {"size": 2, "start_seconds": 10}
  }
}
