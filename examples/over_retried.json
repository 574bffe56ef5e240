{
  "limits": {
    "bug_rate": 0.9,
    "miss_limit": 0.3,
    "budget_seconds": 90,
    "max_test_retries": 3
  },
  "stages": [
    {
      "name": "unit",
      "retries": 1,
      "tests": [
        { "name": "cart", "seconds": 10, "history": { "passes": 100, "fails": 0 }, "retries": 2 },
        { "name": "clock", "seconds": 2, "history": { "passes": 90, "fails": 10 }, "retries": 2 }
      ]
    },
    {
      "name": "browser",
      "setup_seconds": 20,
      "retries": 1,
      "tests": [
        { "name": "login", "seconds": 40, "history": { "passes": 80, "fails": 20 }, "retries": 2 }
      ]
    }
  ]
}
