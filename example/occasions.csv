occasion,date,setting
Spring class 2025,2025-09-16,class
Matariki 2026,2026-07-10,marae
October class,2026-10-13,class
November class,2026-11-10,class
Whānau dinner,2026-11-28,home
December hui,2026-12-12,marae
