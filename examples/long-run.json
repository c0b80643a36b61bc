{
  "machines": [
    {
      "name": "ada", "mb_per_second": 100, "notice_at": 0,
      "tasks": [
        {
          "name": "train", "size_mb": 500, "cost_seconds": 36000, "seconds_left": 600,
          "checkpoint": {"size_mb": 2000, "write_seconds": 10}
        },
        {"name": "sweep", "size_mb": 200, "cost_seconds": 5400, "seconds_left": 90}
      ]
    },
    {"name": "harbor", "mb_per_second": 100}
  ]
}
