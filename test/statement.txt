Job J2 on phone-4471, 2027-01-25: mistaken diagnosis, new fault

BILL                                      price  billed
battery  missed by an earlier diagnosis   80.00   80.00
screen   new damage                      120.00  120.00
port     credit: not needed in job J1            -65.00
Due                                              135.00

FITTED PARTS  from job
port          J1        take it out and send it back

SUPPLIER CLAIMS
acme             port of job J1  returned  12.00

WARRANTY LEFT  shop's                   supplier's
port           none                     none
battery        180 days, to 2027-07-24  365 days
screen         90 days, to 2027-04-25   365 days

JOB'S VALUE  265.00
customer     200.00
suppliers     12.00
shop          53.00
