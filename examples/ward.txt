ann: 204.00
  #1  v2  move  2027-03-02 15:00-23:00 to 2027-03-02 07:00-15:00  paid
  #2  v4  move  2027-03-05 07:00-15:00 to 2027-03-05 15:00-23:00  asked for (by ann, bo)
  for #1  144.00  lost rest  3h at 100%  19h notice  2027-03-02 07:00-10:00
  for #1   60.00  moved      5h at 25%   19h notice  2027-03-02 10:00-15:00

bo: 204.00
  #1  v2  cancellation  2027-03-03 23:00-07:00                            paid
  #2  v4  move          2027-03-05 15:00-23:00 to 2027-03-05 07:00-15:00  asked for (by ann, bo)
  for #1  170.00  guarantee   4h at 100%  59h notice  2027-03-04 03:00-07:00
  for #1   34.00  lost night  4h at 20%   59h notice  2027-03-03 23:00-03:00

cy: 0.00
  #1  v2  cancellation  2027-03-02 07:00-15:00  withdrawn in the correction window
  #2  v3  addition      2027-03-02 07:00-15:00  corrects an earlier edit

Total: 408.00
