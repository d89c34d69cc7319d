
3342541271 12725 7 3 11595
