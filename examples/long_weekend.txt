days 4
rest 11
nights 1
hours 16 24
shift 1 06:00-14:00 day 2 Berth 4
shift 1 22:00-06:00 night 5 Reefer yard
shift 2 06:00-14:00 day 4 Berth 4
shift 3 22:00-06:30 night 4
shift 4 14:00-22:00 day -1 Lashing
