
3181201154 2020 8 2 1684
