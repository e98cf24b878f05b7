{"pools": [
  {"name": "p0", "workers": 17},
  {"name": "p1", "workers": 14}
], "jobs": [
  {"name": "j0", "pool": "p0", "per_second": 0.2831322363547233, "work_seconds": 0.10518666298355102, "retries": 3, "spawns": [{"job": "j0", "count": 0.29731715190755764}, {"job": "j2", "count": 1.7048068336031907}, {"job": "j3", "count": 0.28559551042049874}, {"job": "j5", "count": 3.891285677275161}, {"job": "j6", "count": 0.009673954656803941}, {"job": "j7", "count": 2.9191158815736746}], "timeout_seconds": 16.32281131155809},
  {"name": "j1", "pool": "p0", "per_second": 0.6554426435540794, "work_seconds": 0.8008257206309581, "retries": 5, "spawns": [{"job": "j3", "count": 2.5863700773178557}, {"job": "j4", "count": 2.028866153628741}, {"job": "j5", "count": 4.809998271153735}, {"job": "j6", "count": 0.9619957055704079}], "timeout_seconds": 27.917559596498673},
  {"name": "j2", "pool": "p1", "per_second": 1.2117188125374734, "work_seconds": 2.1300352954998005, "retries": 3, "spawns": [{"job": "j1", "count": 0.0070240087395430474}, {"job": "j4", "count": 0.33560508849757853}, {"job": "j7", "count": 0.5367993862813057}]},
  {"name": "j3", "pool": "p0", "per_second": 1.2197321774847332, "work_seconds": 3.785414288369934, "retries": 5, "spawns": [{"job": "j5", "count": 0.9627794702922862}, {"job": "j7", "count": 0.2566075403039537}], "timeout_seconds": 509.7095748052622},
  {"name": "j4", "pool": "p1", "work_seconds": 0.15356217141967976, "retries": 10, "spawns": [{"job": "j3", "count": 0.14184361385476651}, {"job": "j6", "count": 1.625110247977316}], "timeout_seconds": 2.8490113222710485},
  {"name": "j5", "pool": "p0", "work_seconds": 4.953726240866683, "retries": 10, "spawns": [{"job": "j7", "count": 1.079011828603005}], "timeout_seconds": 134.84414637395278},
  {"name": "j6", "pool": "p0", "work_seconds": 2.6770925582988734, "retries": 3, "timeout_seconds": 143.16382784726252},
  {"name": "j7", "pool": "p0", "per_second": 2.6254778623388155, "work_seconds": 0.1602460918708723, "retries": 0, "spawns": [{"job": "j0", "count": 0.0763816373707549}]}
]}
