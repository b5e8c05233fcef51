Maple Glen Zoning Board of Appeals
Hearing calendar as of Thu 2027-01-07

Tue 2027-01-26: 1 hearing, ending at 7:45 pm
   7:00 pm  26-41  8 Mill Lane, garage setback  [advertised]
            variance, 45 minutes, to be heard by Wed 2027-02-17
            can vote (4 needed): Ann Lee, Bo Okafor, Carla Diaz, Dev Patel, Erin Walsh
            legal ad: ordered to run Thu 2027-01-07 and Thu 2027-01-14
            letters: send by Fri 2027-01-08
            sign: send by Fri 2027-01-15

Tue 2027-02-09: 3 hearings, ending at 9:15 pm
   7:00 pm  27-01  120 Main Street, parking  [proposed]
            variance, 45 minutes, to be heard by Wed 2027-03-10
            can vote (4 needed): Ann Lee, Carla Diaz, Dev Patel, Erin Walsh
            related to 27-02
            legal ad: order by Tue 2027-01-19, to run in the Courier Thu 2027-01-21 and Thu 2027-01-28
            letters: send by Mon 2027-01-25
            sign: send by Fri 2027-01-29, but not before Wed 2027-01-20
   7:45 pm  27-02  120 Main Street, restaurant  [proposed]
            special permit, 30 minutes, to be heard by Wed 2027-03-10
            can vote (4 needed): Ann Lee, Carla Diaz, Dev Patel, Erin Walsh
            related to 27-01
            legal ad: order by Tue 2027-01-19, to run in the Courier Thu 2027-01-21 and Thu 2027-01-28
            letters: send by Mon 2027-01-25
   8:15 pm  27-04  44 Pond Street, stop-work order  [proposed]
            appeal, 60 minutes, to be heard by Mon 2027-02-22
            can vote (3 needed): Ann Lee, Carla Diaz, Dev Patel, Erin Walsh
            legal ad: order by Tue 2027-01-19, to run in the Courier Thu 2027-01-21 and Thu 2027-01-28

Tue 2027-02-23: 1 hearing, ending at 8:00 pm
   7:30 pm  27-03  5 Orchard Road, in-law apartment  [proposed]
            special permit, 30 minutes, to be heard by Thu 2027-03-11
            can vote (4 needed): Ann Lee, Bo Okafor, Dev Patel, Erin Walsh
            legal ad: order by Tue 2027-02-02, to run in the Courier Thu 2027-02-04 and Thu 2027-02-11
            letters: send by Fri 2027-02-05

Tue 2027-03-09: no hearings
