# One worker's offers for a month that begins on a Monday.
days 31
rest 11
days-in-row 5
days-off 2
nights 6
nights-in-row 3
hours 152 164

shift  1 06:00-14:00 day    5 Quay crane
shift  1 07:30-17:00 day    3 Ro-ro deck
shift  1 14:00-21:45 day    5 Lashing
shift  1 22:00-06:00 night  9 Reefer yard
shift  2 06:00-14:00 day    8 Quay crane
shift  2 07:30-17:00 day    3 Ro-ro deck
shift  2 14:00-21:45 day    1 Lashing
shift  2 22:00-06:00 night  9 Reefer yard
shift  3 06:00-14:00 day    8 Quay crane
shift  3 07:30-17:00 day    4 Ro-ro deck
shift  3 14:00-21:45 day    5 Lashing
shift  4 06:00-14:00 day    7 Quay crane
shift  4 07:30-17:00 day    4 Ro-ro deck
shift  4 14:00-21:45 day    2 Lashing
shift  4 22:00-06:00 night  6 Reefer yard
shift  5 06:00-14:00 day    8 Quay crane
shift  5 07:30-17:00 day    4 Ro-ro deck
shift  5 14:00-21:45 day    5 Lashing
shift  5 22:00-06:00 night  7 Reefer yard
shift  6 06:00-14:00 day    0 Quay crane
shift  6 07:30-17:00 day    3 Ro-ro deck
shift  6 14:00-21:45 day    1 Lashing
shift  6 22:00-06:00 night  3 Reefer yard
shift  7 06:00-14:00 day    3 Quay crane
shift  7 07:30-17:00 day    0 Ro-ro deck
shift  7 22:00-06:00 night  2 Reefer yard
shift  8 06:00-14:00 day    6 Quay crane
shift  8 07:30-17:00 day    5 Ro-ro deck
shift  8 22:00-06:00 night  5 Reefer yard
shift  9 06:00-14:00 day    7 Quay crane
shift  9 07:30-17:00 day    5 Ro-ro deck
shift  9 14:00-21:45 day    4 Lashing
shift  9 22:00-06:00 night  5 Reefer yard
shift 10 07:30-17:00 day    5 Ro-ro deck
shift 10 14:00-21:45 day    3 Lashing
shift 10 22:00-06:00 night  9 Reefer yard
shift 11 07:30-17:00 day    3 Ro-ro deck
shift 11 22:00-06:00 night  5 Reefer yard
shift 12 06:00-14:00 day    6 Quay crane
shift 12 07:30-17:00 day    6 Ro-ro deck
shift 12 14:00-21:45 day    4 Lashing
shift 13 06:00-14:00 day    3 Quay crane
shift 13 07:30-17:00 day    3 Ro-ro deck
shift 13 14:00-21:45 day   -3 Lashing
shift 13 22:00-06:00 night  3 Reefer yard
shift 14 06:00-14:00 day    1 Quay crane
shift 14 07:30-17:00 day    2 Ro-ro deck
shift 14 14:00-21:45 day    0 Lashing
shift 14 22:00-06:00 night  3 Reefer yard
shift 15 22:00-06:00 night  8 Reefer yard
shift 16 07:30-17:00 day    6 Ro-ro deck
shift 16 22:00-06:00 night  6 Reefer yard
shift 17 06:00-14:00 day    5 Quay crane
shift 17 07:30-17:00 day    7 Ro-ro deck
shift 17 14:00-21:45 day    3 Lashing
shift 17 22:00-06:00 night  8 Reefer yard
shift 18 06:00-14:00 day    8 Quay crane
shift 18 07:30-17:00 day    4 Ro-ro deck
shift 18 14:00-21:45 day    5 Lashing
shift 19 06:00-14:00 day    4 Quay crane
shift 19 07:30-17:00 day    7 Ro-ro deck
shift 19 14:00-21:45 day    4 Lashing
shift 19 22:00-06:00 night  8 Reefer yard
shift 20 06:00-14:00 day    0 Quay crane
shift 20 07:30-17:00 day    0 Ro-ro deck
shift 20 14:00-21:45 day   -3 Lashing
shift 20 22:00-06:00 night  1 Reefer yard
shift 21 06:00-14:00 day    4 Quay crane
shift 21 07:30-17:00 day   -1 Ro-ro deck
shift 21 22:00-06:00 night  1 Reefer yard
shift 22 07:30-17:00 day    4 Ro-ro deck
shift 22 14:00-21:45 day    3 Lashing
shift 22 22:00-06:00 night  8 Reefer yard
shift 23 06:00-14:00 day    7 Quay crane
shift 23 14:00-21:45 day    4 Lashing
shift 23 22:00-06:00 night  6 Reefer yard
shift 24 06:00-14:00 day    6 Quay crane
shift 24 14:00-21:45 day    2 Lashing
shift 24 22:00-06:00 night  6 Reefer yard
shift 25 07:30-17:00 day    4 Ro-ro deck
shift 25 14:00-21:45 day    1 Lashing
shift 26 06:00-14:00 day    4 Quay crane
shift 26 07:30-17:00 day    5 Ro-ro deck
shift 26 14:00-21:45 day    2 Lashing
shift 26 22:00-06:00 night  6 Reefer yard
shift 27 06:00-14:00 day    4 Quay crane
shift 27 07:30-17:00 day    0 Ro-ro deck
shift 27 14:00-21:45 day   -2 Lashing
shift 28 14:00-21:45 day    1 Lashing
shift 28 22:00-06:00 night  1 Reefer yard
shift 29 14:00-21:45 day    2 Lashing
shift 29 22:00-06:00 night  7 Reefer yard
shift 30 06:00-14:00 day    6 Quay crane
shift 30 14:00-21:45 day    2 Lashing
shift 30 22:00-06:00 night  8 Reefer yard
shift 31 06:00-14:00 day    5 Quay crane
shift 31 07:30-17:00 day    7 Ro-ro deck
shift 31 22:00-06:00 night  7 Reefer yard
