{"pools": [
  {"name": "p0", "workers": 17, "max_workers": 1000},
  {"name": "p1", "workers": 29, "max_workers": 1000},
  {"name": "p2", "workers": 21, "max_workers": 1000},
  {"name": "p3", "workers": 30, "max_workers": 1000}
], "jobs": [
  {"name": "j0", "pool": "p2", "per_second": 0.6989016734028838, "work_seconds": 3.6015227575523525, "retries": 1, "spawns": [{"job": "j2", "count": 0.7707290779202545}, {"job": "j4", "count": 1.1789975486625648}], "timeout_seconds": 131.41047075911652},
  {"name": "j1", "pool": "p2", "per_second": 0.11908652573368272, "work_seconds": 0.2811428168997036, "retries": 0, "spawns": [{"job": "j1", "count": 0.0493079759655259}, {"job": "j2", "count": 0.4065240225384444}, {"job": "j7", "count": 0.9430918770135108}], "timeout_seconds": 3.1161180266774178},
  {"name": "j2", "pool": "p2", "work_seconds": 0.1305061316244671, "retries": 25, "spawns": [{"job": "j4", "count": 2.6249621745263845}, {"job": "j6", "count": 0.5835487656136347}], "timeout_seconds": 24.81315706158924},
  {"name": "j3", "pool": "p0", "work_seconds": 0.06840122165198718, "retries": 1, "spawns": [{"job": "j6", "count": 0.22242921732626095}, {"job": "j7", "count": 0.3511331063569697}], "timeout_seconds": 4.2943711529247155},
  {"name": "j4", "pool": "p3", "work_seconds": 0.05675949204306746, "retries": 25, "spawns": [{"job": "j5", "count": 2.2442951918111747}, {"job": "j7", "count": 4.2916146818404135}], "timeout_seconds": 1.8583097116536593},
  {"name": "j5", "pool": "p1", "work_seconds": 0.3220439888937748, "retries": 2, "spawns": [{"job": "j2", "count": 0.019562926464434274}, {"job": "j6", "count": 5.5002233325083125}], "timeout_seconds": 2.528876910249418},
  {"name": "j6", "pool": "p2", "work_seconds": 2.5166958337986833, "retries": 1, "spawns": [{"job": "j7", "count": 1.5984056014484054}], "timeout_seconds": 557.2573268949031},
  {"name": "j7", "pool": "p1", "work_seconds": 1.2736280991126334, "retries": 1, "timeout_seconds": 8.127452798699423}
]}
