{"pools": [{"name": "crawl", "workers": 120},
           {"name": "parse", "workers": 10},
           {"name": "web1", "workers": 10},
           {"name": "web2", "workers": 10},
           {"name": "web3", "workers": 10},
           {"name": "web4", "workers": 10},
           {"name": "web5", "workers": 10},
           {"name": "web6", "workers": 10},
           {"name": "web7", "workers": 10},
           {"name": "web8", "workers": 10}],
 "jobs": [
  {"name": "page", "pool": "crawl", "per_second": 7, "work_seconds": 1, "timeout_seconds": 30, "retries": 3, "spawns": [{"job": "page", "count": 0.25}, {"job": "parse", "count": 0.85}]},
  {"name": "parse", "pool": "parse", "work_seconds": 0.5, "timeout_seconds": 1.5, "retries": 10, "spawns": [{"job": "save", "count": 1.3}]},
  {"name": "save", "pool": "crawl", "work_seconds": 0.5},
  {"name": "order1", "pool": "web1", "per_second": 4, "work_seconds": 1},
  {"name": "order2", "pool": "web2", "per_second": 4, "work_seconds": 1},
  {"name": "order3", "pool": "web3", "per_second": 4, "work_seconds": 1},
  {"name": "order4", "pool": "web4", "per_second": 4, "work_seconds": 1},
  {"name": "order5", "pool": "web5", "per_second": 4, "work_seconds": 1},
  {"name": "order6", "pool": "web6", "per_second": 4, "work_seconds": 1},
  {"name": "order7", "pool": "web7", "per_second": 4, "work_seconds": 1},
  {"name": "order8", "pool": "web8", "per_second": 4, "work_seconds": 1}]}
