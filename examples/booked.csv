unit,first_day,last_day
E7,2027-03-08,2027-03-13
E5,2027-04-02,2027-04-07
