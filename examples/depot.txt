Who should have held what
Worker  From        To          Should have held  Held
Ada     2026-01-05  2026-01-18  Express           Local
Ada     2026-01-19  2026-02-04  Express           Yard
Ben     2026-01-05  2026-02-04  Freight           Express
Cruz    2026-01-05  2026-01-18  Local             Freight
Cruz    2026-01-19  2026-02-04  (spare board)     Freight
Dee     2026-01-19  2026-02-04  Yard              (spare board)

Pay periods with a misplacement
Worker  From        To               Due      Paid      Owed
Ada     2026-01-05  2026-01-18  3,400.00  2,800.00    600.00
Ada     2026-01-19  2026-02-01  3,450.00  2,300.00  1,150.00
Ben     2026-01-05  2026-01-18  3,000.00  3,400.00      0.00
Ben     2026-01-19  2026-02-01  3,050.00  3,450.00      0.00
Cruz    2026-01-05  2026-01-18  2,800.00  3,000.00      0.00
Cruz    2026-01-19  2026-02-01  1,900.00  3,050.00      0.00
Dee     2026-01-19  2026-02-01  2,300.00  1,900.00    400.00

Back pay through 2026-02-01
Worker       Owed
Ada      1,750.00
Dee        400.00
(total)  2,150.00

Moves to make together on 2026-02-04
Worker  From           To
Ada     Yard           Express
Ben     Express        Freight
Cruz    Freight        (spare board)
Dee     (spare board)  Yard
