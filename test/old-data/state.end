
4089318974 8983 15 2 4152
