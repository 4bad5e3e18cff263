Years
Year               Tax  Penalty  Debt interest  Credit interest       Paid  Refunded    Balance
2019 before  12,000.00   360.00         131.61             4.27  13,000.00    500.00     -12.66
2019 after    7,000.00   210.00          76.77           223.51  13,000.00    500.00  -5,436.74
2020 before   3,000.00    45.00          34.22             0.00   3,000.00      0.00      79.22
2020 after    3,000.00    45.00           0.00             0.00   3,000.00      0.00      45.00

Offsets
From        Through     Debts           Credits
2021-04-16  2021-04-16  2020: 3,000.00  2019: 3,000.00
2021-04-17  2021-05-16  2020: 3,015.00  2019: 3,015.00
2021-05-17  2021-06-16  2020: 3,030.00  2019: 3,030.00
2021-06-17  2021-06-30  2020: 3,045.00  2019: 3,045.00
2021-07-01  2021-12-31  2020: 45.00     2019: 45.00

Schedule
From        Through     Year  Action  Item                Was     Now  Amount
2020-04-16  2020-07-15  2019  cancel  penalty          180.00  105.00   75.00
2020-07-16  2020-10-01  2019  cancel  debt interest    131.61   76.77   54.84
2020-07-16  2020-10-01  2019  cancel  penalty          180.00  105.00   75.00
2020-10-02  2020-12-31  2019  pay     credit interest    3.81   42.77   38.96
2021-01-01  2021-06-30  2019  pay     credit interest    0.18   59.81   59.63
2021-04-16  2021-06-30  2020  cancel  debt interest     31.67    0.00   31.67
2021-07-01  2021-12-31  2019  pay     credit interest    0.28  120.93  120.65
2021-07-01  2021-12-31  2020  cancel  debt interest      2.55    0.00    2.55

Balance on 2021-12-31
Before: the taxpayer owes 66.56
After:  the office owes 5,391.74
