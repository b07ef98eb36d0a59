{"date":"2027-01-09","is_open":true,"day":{"now":845,"policy":{"closes":960,"visit":60,"guaranteed":30,"make_up":30,"goodbye":5,"patience":10,"walk":15,"priorities":["earlier_cuts","journey","access","time_had"]},"tables":[{"seats":4,"features":[],"visit":{"party":{"ticket":2,"details":{"name":"Bell","size":2,"needs":[],"journey":45},"history":{"owed":0,"times_shortened":0,"was_shortened_last":false},"arrived":780,"is_checked":true},"started":815,"usual":60,"guaranteed":30,"made_up":0,"notice":{"given":845,"goodbye":5,"reason":"only_one"}},"held_for":3}],"waiting":[{"ticket":3,"details":{"name":"Cole","size":2,"needs":[],"journey":45},"history":{"owed":0,"times_shortened":0,"was_shortened_last":false},"arrived":815,"is_checked":true}],"outcomes":[{"party":{"ticket":1,"details":{"name":"Ames","size":2,"needs":[],"journey":45},"history":{"owed":0,"times_shortened":0,"was_shortened_last":false},"arrived":780,"is_checked":true},"table":0,"started":780,"ended":815,"ending":"shortened","history":{"owed":25,"times_shortened":1,"was_shortened_last":true}}],"next_ticket":4},"register":{"families":{"ames":{"details":{"name":"Ames","size":2,"needs":[],"journey":45},"history":{"owed":25,"times_shortened":1,"was_shortened_last":true},"visits":[{"date":"2027-01-09","minutes":35,"ending":"shortened"}]}}},"record":[{"date":"2027-01-09","at":780,"topic":"room","family":"","text":"The day was opened. Closing at 16:00. Visits of 1 h, with 30 min guaranteed and up to 30 min made up. 5 min for goodbyes, 10 min to wait for a table and 15 min to the bus. Spared by earlier shortened visits, then length of journey, then access needs, then time at the table."},{"date":"2027-01-09","at":780,"topic":"arrival","family":"Ames","text":"Ticket 1. Arrived: 2 people, 45 min journey."},{"date":"2027-01-09","at":780,"topic":"arrival","family":"Ames","text":"Ticket 1. Checked, and waiting for a table."},{"date":"2027-01-09","at":780,"topic":"arrival","family":"Bell","text":"Ticket 2. Arrived: 2 people, 45 min journey."},{"date":"2027-01-09","at":780,"topic":"arrival","family":"Bell","text":"Ticket 2. Checked, and waiting for a table."},{"date":"2027-01-09","at":780,"topic":"seating","family":"Ames","text":"Ticket 1. Seated at table 1, guaranteed until 13:30."},{"date":"2027-01-09","at":810,"topic":"shortening","family":"Ames","text":"Ticket 1. Asked to finish at 13:35, so that ticket 2 can have table 1. No other visit could make room."},{"date":"2027-01-09","at":815,"topic":"departure","family":"Ames","text":"Ticket 1. Shortened, after 35 min. 25 min carried forward."},{"date":"2027-01-09","at":815,"topic":"seating","family":"Bell","text":"Ticket 2. Seated at table 1, guaranteed until 14:05."},{"date":"2027-01-09","at":815,"topic":"arrival","family":"Cole","text":"Ticket 3. Arrived: 2 people, 45 min journey."},{"date":"2027-01-09","at":815,"topic":"arrival","family":"Cole","text":"Ticket 3. Checked, and waiting for a table."},{"date":"2027-01-09","at":845,"topic":"shortening","family":"Bell","text":"Ticket 2. Asked to finish at 14:10, so that ticket 3 can have table 1. No other visit could make room."}]}
