employee,field,effective,value,entered
E1,hire,2026-01-01,,2025-12-15
E1,pay,2026-01-01,36000/year,2025-12-15
E1,hours,2026-01-01,40,2025-12-15
E1,department,2026-01-01,Parts,2025-12-15
E1,pay,2026-04-21,42000/year,2026-04-10
E1,pay,2026-04-21,45000/year,2026-06-02 09:30
E1,department,2026-06-01,Sales,2026-05-20
E2,hire,2026-01-12,,2026-01-05
E2,pay,2026-01-12,21.50/hour,2026-01-05
E2,hours,2026-01-12,30,2026-01-05
E2,department,2026-01-12,Parts,2026-01-05
E2,termination,2026-03-06,,2026-03-02
E2,termination,2026-03-06,(void),2026-03-11
E2,termination,2026-03-10,,2026-03-11
E2,hire,2026-03-23,,2026-03-20
