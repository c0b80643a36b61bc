{
  "network": {"loss_percent": 10},
  "machines": [
    {
      "name": "ada", "mb_per_second": 100, "notice_at": 0,
      "results": [
        {"name": "embeddings", "size_mb": 4000, "cost_seconds": 7200},
        {"name": "shuffled-data", "size_mb": 9000, "cost_seconds": 600}
      ],
      "tasks": [
        {"name": "sweep", "size_mb": 200, "cost_seconds": 5400, "seconds_left": 70},
        {"name": "ablation", "size_mb": 200, "cost_seconds": 1800, "seconds_left": 60}
      ]
    },
    {
      "name": "bayes", "mb_per_second": 100, "notice_at": 15,
      "results": [
        {"name": "model", "size_mb": 5000, "cost_seconds": 36000},
        {"name": "features", "size_mb": 3000, "cost_seconds": 900}
      ]
    },
    {"name": "harbor", "mb_per_second": 100, "outages": [{"from": 40, "until": 46}]},
    {"name": "attic", "mb_per_second": 20}
  ]
}
