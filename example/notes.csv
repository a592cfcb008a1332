note,recorded,vendor,event,happened,withdraws,remark
1,2026-10-01,Ana,induction,2026-10-01,,
2,2026-10-01,Ana,badge_issued,2026-10-01,,
3,2026-10-05,Ana,spot_given at station steps,2026-10-05,,
4,2026-10-19,Ana,sold,2026-10-19,,
5,2026-11-02,Ana,sold,2026-11-01,,
6,2026-11-09,Bo,induction,2026-11-09,,
7,2026-11-09,Bo,badge_issued,2026-11-09,,
8,2026-11-10,Bo,spot_given at library,2026-11-10,,
9,2026-11-12,Bo,barred,2026-11-12,,
10,2026-11-13,Bo,,,9,wrong vendor
11,2026-11-25,Ana,came_back,2026-11-25,,
12,2026-11-27,Ana,absence_agreed,2026-11-04,,hospital stay
