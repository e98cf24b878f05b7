{
  "pools": [
    { "name": "media", "workers": 20, "max_workers": 100 },
    { "name": "mail", "workers": 4, "max_workers": 16 }
  ],
  "jobs": [
    {
      "name": "upload", "pool": "media", "per_second": 3,
      "work_seconds": 1, "timeout_seconds": 30, "retries": 2,
      "spawns": [{ "job": "thumbnail", "count": 4 }, { "job": "notify", "count": 0.5 }]
    },
    {
      "name": "thumbnail", "pool": "media",
      "work_seconds": 0.5, "timeout_seconds": 10, "retries": 3
    },
    {
      "name": "notify", "pool": "mail",
      "work_seconds": 0.4, "timeout_seconds": 15, "retries": 5
    },
    { "name": "digest", "pool": "mail", "per_second": 0.2, "work_seconds": 2 }
  ]
}
