{
  "limits": {
    "bug_rate": 0.9,
    "miss_limit": 0.3,
    "budget_seconds": 720,
    "max_test_retries": 3
  },
  "stages": [
    {
      "name": "unit",
      "setup_seconds": 20,
      "tests": [
        { "name": "cart", "seconds": 12, "history": { "passes": 500, "fails": 0 } },
        { "name": "clock", "seconds": 2.5, "history": { "passes": 480, "fails": 20 } },
        { "name": "coupons", "seconds": 4 }
      ]
    },
    {
      "name": "browser",
      "setup_seconds": 60,
      "max_retries": 1,
      "tests": [
        { "name": "login", "seconds": 45, "history": { "passes": 170, "fails": 30 }, "retries": 1 },
        { "name": "search", "seconds": 120, "history": { "passes": 184, "fails": 16 } },
        { "name": "checkout", "seconds": 430, "history": { "passes": 190, "fails": 10 } }
      ]
    }
  ]
}
