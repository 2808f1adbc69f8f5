{
  "services": [
    {
      "name": "catalog",
      "url": "http://127.0.0.1:9400/catalog",
      "metric": "request_seconds",
      "slow_seconds": 0.25
    },
    {
      "name": "stock",
      "url": "http://127.0.0.1:9400/stock",
      "metric": "request_seconds",
      "slow_seconds": 0.25
    }
  ],
  "poll_seconds": 0.5,
  "window_seconds": 2,
  "settle_seconds": 1,
  "first_wait_seconds": 5,
  "trial_seconds": 4
}
