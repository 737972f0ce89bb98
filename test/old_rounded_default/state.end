
3702948431 11988 30 2 5478
