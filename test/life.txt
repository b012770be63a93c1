Job J1 on phone-5120, 2027-01-04: new fault

BILL                                       price  billed
port     not under warranty                65.00   65.00
battery  not under warranty; not repaired
Due                                                65.00

WARRANTY LEFT  shop's                  supplier's
port           90 days, to 2027-04-04  365 days

OPEN FAULTS  cause   from job  date
battery      defect  J1        2027-01-04

JOB'S VALUE  65.00
customer     65.00
suppliers     0.00
shop          0.00
Job J2 on phone-5120, 2027-01-25: new fault

BILL                       price  billed
battery  reported earlier  80.00   80.00
Due                                80.00

WARRANTY LEFT  shop's                   supplier's
port           69 days, to 2027-04-04   344 days
battery        180 days, to 2027-07-24  365 days

JOB'S VALUE  80.00
customer     80.00
suppliers     0.00
shop          0.00
Job J3 on phone-5120, 2027-02-01: new fault

BILL                            price  billed
port  new damage; not repaired
Due                                      0.00

WARRANTY LEFT  shop's                             supplier's
port           62 days, to 2027-04-04, suspended  none
battery        173 days, to 2027-07-24            358 days

OPEN FAULTS  cause   from job  date
port         damage  J3        2027-02-01

JOB'S VALUE  0.00
customer     0.00
suppliers    0.00
shop         0.00
Job J4 on phone-5120, 2027-02-15: new fault

BILL                           price  billed
port  damage reported earlier  65.00   65.00
Due                                    65.00

FITTED PARTS  from job
port          J1        scrap it

WARRANTY LEFT  shop's                   supplier's
port           90 days, to 2027-05-16   365 days
battery        159 days, to 2027-07-24  344 days

JOB'S VALUE  65.00
customer     65.00
suppliers     0.00
shop          0.00
