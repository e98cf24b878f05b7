{"pools": [
  {"name": "p0", "workers": 8},
  {"name": "p1", "workers": 29}
], "jobs": [
  {"name": "j0", "pool": "p0", "per_second": 0.3804454306802012, "work_seconds": 0.1941243884821705, "retries": 10, "spawns": [{"job": "j1", "count": 1.8078606007480031}, {"job": "j2", "count": 6.545419332640475}, {"job": "j3", "count": 2.637133861952339}, {"job": "j4", "count": 0.9399717313106376}, {"job": "j6", "count": 7.356974975762483}], "timeout_seconds": 3.0666325369491463},
  {"name": "j1", "pool": "p0", "work_seconds": 0.19835861270820065, "retries": 2, "spawns": [{"job": "j5", "count": 3.805705593916305}, {"job": "j6", "count": 3.278790184387002}], "timeout_seconds": 3.64840963641475},
  {"name": "j2", "pool": "p1", "work_seconds": 0.28961560729501523, "retries": 10, "spawns": [{"job": "j4", "count": 1.199664168928696}], "timeout_seconds": 3.4436081707161734},
  {"name": "j3", "pool": "p0", "per_second": 2.470676863809935, "work_seconds": 0.11434816040248759, "retries": 10, "spawns": [{"job": "j0", "count": 0.009114713934891015}, {"job": "j5", "count": 7.619098078864617}], "timeout_seconds": 1.7435925630774012},
  {"name": "j4", "pool": "p0", "per_second": 2.0917311254489177, "work_seconds": 0.060700224279108976, "retries": 2, "spawns": [{"job": "j5", "count": 0.3213392079325891}], "timeout_seconds": 1.437584026239746},
  {"name": "j5", "pool": "p1", "per_second": 1.6370581187892765, "work_seconds": 3.992599759186417, "retries": 0, "spawns": [{"job": "j6", "count": 0.5593244842979027}], "timeout_seconds": 25.16013012654613},
  {"name": "j6", "pool": "p1", "per_second": 0.1874839618840537, "work_seconds": 0.18872893260384127, "retries": 10, "timeout_seconds": 43.05606020663315}
]}
