{"date":"2027-01-09","is_open":true,"day":{"now":570,"policy":{"closes":960,"visit":60,"guaranteed":30,"make_up":30,"goodbye":5,"patience":10,"walk":15,"longest_wait":90,"priorities":["earlier_cuts","journey","access","time_had"]},"tables":[{"seats":4,"features":[],"visit":{"party":{"ticket":1,"details":{"name":"Ames","size":2,"needs":[],"journey":0},"history":{"owed":0,"times_shortened":0,"was_shortened_last":false},"arrived":540,"is_checked":true,"family_key":"ames","had_no_visit_last":false},"started":540,"usual":60,"guaranteed":30,"made_up":0,"notice":{"given":570,"goodbye":5,"reason":"only_one"},"had_until":0},"held_for":3}],"waiting":[{"ticket":2,"details":{"name":"Bell","size":2,"needs":[],"journey":0},"history":{"owed":0,"times_shortened":0,"was_shortened_last":false},"arrived":570,"is_checked":true,"family_key":"bell","had_no_visit_last":false},{"ticket":3,"details":{"name":"Cole","size":2,"needs":[],"journey":0},"history":{"owed":0,"times_shortened":0,"was_shortened_last":false},"arrived":570,"is_checked":true,"family_key":"cole","had_no_visit_last":false},{"ticket":4,"details":{"name":"Dunn","size":2,"needs":[],"journey":0},"history":{"owed":0,"times_shortened":0,"was_shortened_last":false},"arrived":570,"is_checked":true,"family_key":"dunn","had_no_visit_last":false}],"outcomes":[],"next_ticket":5},"register":{"families":{}},"record":[{"date":"2027-01-09","at":540,"topic":"room","family":"","text":"The day was opened. Closing at 16:00. Visits of 1 h, with 30 min guaranteed and up to 30 min made up. 5 min for goodbyes, 10 min to wait for a table and 15 min to the bus. The longest wait is 1 h 30 min. Spared by earlier shortened visits, then length of journey, then access needs, then time at the table."},{"date":"2027-01-09","at":540,"topic":"arrival","family":"Ames","text":"Ticket 1. Arrived: 2 people, 0 min journey."},{"date":"2027-01-09","at":540,"topic":"arrival","family":"Ames","text":"Ticket 1. Checked, and waiting for a table."},{"date":"2027-01-09","at":540,"topic":"seating","family":"Ames","text":"Ticket 1. Seated at table 1, guaranteed until 09:30."},{"date":"2027-01-09","at":570,"topic":"arrival","family":"Bell","text":"Ticket 2. Arrived: 2 people, 0 min journey."},{"date":"2027-01-09","at":570,"topic":"arrival","family":"Bell","text":"Ticket 2. Checked, and waiting for a table."},{"date":"2027-01-09","at":570,"topic":"arrival","family":"Cole","text":"Ticket 3. Arrived: 2 people, 0 min journey."},{"date":"2027-01-09","at":570,"topic":"arrival","family":"Cole","text":"Ticket 3. Checked, and waiting for a table."},{"date":"2027-01-09","at":570,"topic":"arrival","family":"Dunn","text":"Ticket 4. Arrived: 2 people, 0 min journey."},{"date":"2027-01-09","at":570,"topic":"arrival","family":"Dunn","text":"Ticket 4. Checked, and waiting for a table."},{"date":"2027-01-09","at":570,"topic":"shortening","family":"Ames","text":"Ticket 1. Asked to finish at 09:35, so that ticket 3 can have table 1. As things stand, ticket 4 would wait 2 h 30 min, and so can't wait. The table goes to ticket 3, who is ahead and couldn't wait if ticket 4 had it. No other visit could make room."}]}
