{"date":"2027-03-01","is_open":true,"day":{"now":570,"policy":{"closes":960,"visit":60,"guaranteed":30,"make_up":30,"goodbye":5,"patience":10,"walk":15,"priorities":["earlier_cuts","journey","access","time_had"]},"tables":[{"seats":4,"features":[],"visit":{"party":{"ticket":1,"details":{"name":"Ames","size":2,"needs":[],"journey":45},"history":{"owed":0,"times_shortened":0,"was_shortened_last":false},"arrived":540,"is_checked":true,"family_key":"ames"},"started":540,"usual":60,"guaranteed":30,"made_up":0,"notice":{"given":570,"goodbye":5,"reason":"only_one"},"had_until":0},"held_for":2}],"waiting":[{"ticket":2,"details":{"name":"Bell","size":2,"needs":[],"journey":45},"history":{"owed":0,"times_shortened":0,"was_shortened_last":false},"arrived":570,"is_checked":true,"family_key":"bell"}],"outcomes":[],"next_ticket":3},"register":{"families":{}},"record":[{"date":"2027-03-01","at":540,"topic":"room","family":"","text":"The day was opened. Closing at 16:00. Visits of 1 h, with 30 min guaranteed and up to 30 min made up. 5 min for goodbyes, 10 min to wait for a table and 15 min to the bus. Spared by earlier shortened visits, then length of journey, then access needs, then time at the table."},{"date":"2027-03-01","at":540,"topic":"arrival","family":"Ames","text":"Ticket 1. Arrived: 2 people, 45 min journey."},{"date":"2027-03-01","at":540,"topic":"arrival","family":"Ames","text":"Ticket 1. Checked, and waiting for a table."},{"date":"2027-03-01","at":540,"topic":"seating","family":"Ames","text":"Ticket 1. Seated at table 1, guaranteed until 09:30."},{"date":"2027-03-01","at":570,"topic":"arrival","family":"Bell","text":"Ticket 2. Arrived: 2 people, 45 min journey."},{"date":"2027-03-01","at":570,"topic":"arrival","family":"Bell","text":"Ticket 2. Checked, and waiting for a table."},{"date":"2027-03-01","at":570,"topic":"shortening","family":"Ames","text":"Ticket 1. Asked to finish at 09:35, so that ticket 2 can have table 1. No other visit could make room."}]}
