{"date":"2027-03-01","is_open":true,"day":{"now":540,"policy":{"closes":960,"visit":60,"guaranteed":30,"make_up":30,"goodbye":5,"patience":10,"walk":15,"longest_wait":90,"priorities":["earlier_cuts","journey","access","time_had"]},"tables":[{"seats":4,"features":["quiet"],"visit":{"party":{"ticket":2,"details":{"name":"Ames","size":2,"needs":[],"journey":0},"history":{"owed":0,"times_shortened":0,"was_shortened_last":false},"arrived":540,"is_checked":true,"family_key":"ames","had_no_visit_last":false},"started":540,"usual":60,"guaranteed":30,"made_up":0,"had_until":0}},{"seats":4,"features":[]}],"waiting":[],"outcomes":[{"party":{"ticket":1,"details":{"name":"Dunn","size":2,"needs":[],"journey":0},"history":{"owed":0,"times_shortened":0,"was_shortened_last":false},"arrived":480,"is_checked":true,"family_key":"dunn","had_no_visit_last":false},"table":1,"started":480,"ended":515,"ending":"stopped","history":{"owed":25,"times_shortened":1,"was_shortened_last":true}}],"next_ticket":3},"register":{"families":{"dunn":{"details":{"name":"Dunn","size":2,"needs":[],"journey":0},"history":{"owed":25,"times_shortened":1,"was_shortened_last":true},"visits":[{"date":"2027-03-01","minutes":35,"ending":"stopped"}]}}},"record":[{"date":"2027-03-01","at":480,"topic":"room","family":"","text":"The day was opened. Closing at 16:00. Visits of 1 h, with 30 min guaranteed and up to 30 min made up. 5 min for goodbyes, 10 min to wait for a table and 15 min to the bus. The longest wait is 1 h 30 min. Spared by earlier shortened visits, then length of journey, then access needs, then time at the table."},{"date":"2027-03-01","at":480,"topic":"arrival","family":"Dunn","text":"Ticket 1. Arrived: 2 people, 0 min journey."},{"date":"2027-03-01","at":480,"topic":"arrival","family":"Dunn","text":"Ticket 1. Checked, and waiting for a table."},{"date":"2027-03-01","at":480,"topic":"seating","family":"Dunn","text":"Ticket 1. Seated at table 2, guaranteed until 08:30."},{"date":"2027-03-01","at":515,"topic":"departure","family":"Dunn","text":"Ticket 1. Stopped by staff, after 35 min. 25 min carried forward."},{"date":"2027-03-01","at":540,"topic":"arrival","family":"Ames","text":"Ticket 2. Arrived: 2 people, 0 min journey."},{"date":"2027-03-01","at":540,"topic":"arrival","family":"Ames","text":"Ticket 2. Checked, and waiting for a table."},{"date":"2027-03-01","at":540,"topic":"seating","family":"Ames","text":"Ticket 2. Seated at table 1 by the coordinator's own choice, guaranteed until 09:30."}]}
