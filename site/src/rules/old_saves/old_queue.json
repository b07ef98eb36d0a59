{"date":"2027-03-01","is_open":true,"day":{"now":540,"policy":{"closes":960,"visit":60,"guaranteed":30,"make_up":30,"goodbye":5,"patience":10,"walk":15,"priorities":["earlier_cuts","journey","access","time_had"]},"tables":[{"seats":4,"features":[]}],"waiting":[{"ticket":3,"details":{"name":"Dunn","size":2,"needs":[],"journey":45},"history":{"owed":0,"times_shortened":0,"was_shortened_last":false},"arrived":540,"is_checked":true,"family_key":"dunn"},{"ticket":4,"details":{"name":"Bell","size":2,"needs":[],"journey":45},"history":{"owed":0,"times_shortened":0,"was_shortened_last":false},"arrived":540,"is_checked":true,"family_key":"bell"},{"ticket":5,"details":{"name":"Cole","size":2,"needs":[],"journey":45},"history":{"owed":60,"times_shortened":0,"was_shortened_last":false},"arrived":540,"is_checked":true,"family_key":"cole"},{"ticket":6,"details":{"name":"Egan","size":2,"needs":[],"journey":45},"history":{"owed":60,"times_shortened":0,"was_shortened_last":false},"arrived":540,"is_checked":true,"family_key":"egan"}],"outcomes":[{"party":{"ticket":1,"details":{"name":"Bell","size":2,"needs":[],"journey":45},"history":{"owed":0,"times_shortened":0,"was_shortened_last":false},"arrived":540,"is_checked":true,"family_key":"bell"},"started":540,"ended":540,"ending":"missed","history":{"owed":60,"times_shortened":0,"was_shortened_last":false}},{"party":{"ticket":2,"details":{"name":"Egan","size":2,"needs":[],"journey":45},"history":{"owed":60,"times_shortened":0,"was_shortened_last":false},"arrived":540,"is_checked":true,"family_key":"egan"},"started":540,"ended":540,"ending":"missed","history":{"owed":120,"times_shortened":0,"was_shortened_last":false}}],"next_ticket":7},"register":{"families":{"cole":{"details":{"name":"Cole","size":2,"needs":[],"journey":45},"history":{"owed":60,"times_shortened":0,"was_shortened_last":false},"visits":[{"date":"2027-02-22","minutes":0,"ending":"missed"}]},"egan":{"details":{"name":"Egan","size":2,"needs":[],"journey":45},"history":{"owed":120,"times_shortened":0,"was_shortened_last":false},"visits":[{"date":"2027-02-22","minutes":0,"ending":"missed"},{"date":"2027-03-01","minutes":0,"ending":"missed"}]},"bell":{"details":{"name":"Bell","size":2,"needs":[],"journey":45},"history":{"owed":60,"times_shortened":0,"was_shortened_last":false},"visits":[{"date":"2027-03-01","minutes":0,"ending":"missed"}]}}},"record":[{"date":"2027-02-22","at":900,"topic":"room","family":"","text":"The day was opened. Closing at 16:00. Visits of 1 h, with 30 min guaranteed and up to 30 min made up. 5 min for goodbyes, 10 min to wait for a table and 15 min to the bus. Spared by earlier shortened visits, then length of journey, then access needs, then time at the table."},{"date":"2027-02-22","at":900,"topic":"arrival","family":"Cole","text":"Ticket 1. Arrived: 2 people, 45 min journey."},{"date":"2027-02-22","at":900,"topic":"arrival","family":"Cole","text":"Ticket 1. Checked, and waiting for a table."},{"date":"2027-02-22","at":900,"topic":"arrival","family":"Egan","text":"Ticket 2. Arrived: 2 people, 45 min journey."},{"date":"2027-02-22","at":900,"topic":"arrival","family":"Egan","text":"Ticket 2. Checked, and waiting for a table."},{"date":"2027-02-22","at":900,"topic":"departure","family":"Cole","text":"Ticket 1. No visit. 1 h carried forward."},{"date":"2027-02-22","at":900,"topic":"departure","family":"Egan","text":"Ticket 2. No visit. 1 h carried forward."},{"date":"2027-02-22","at":900,"topic":"room","family":"","text":"The day was closed."},{"date":"2027-03-01","at":540,"topic":"room","family":"","text":"The day was opened. Closing at 16:00. Visits of 1 h, with 30 min guaranteed and up to 30 min made up. 5 min for goodbyes, 10 min to wait for a table and 15 min to the bus. Spared by earlier shortened visits, then length of journey, then access needs, then time at the table."},{"date":"2027-03-01","at":540,"topic":"arrival","family":"Bell","text":"Ticket 1. Arrived: 2 people, 45 min journey."},{"date":"2027-03-01","at":540,"topic":"arrival","family":"Bell","text":"Ticket 1. Checked, and waiting for a table."},{"date":"2027-03-01","at":540,"topic":"departure","family":"Bell","text":"Ticket 1. No visit. 1 h carried forward."},{"date":"2027-03-01","at":540,"topic":"arrival","family":"Egan","text":"Ticket 2. Arrived: 2 people, 45 min journey."},{"date":"2027-03-01","at":540,"topic":"arrival","family":"Egan","text":"Ticket 2. Checked, and waiting for a table."},{"date":"2027-03-01","at":540,"topic":"departure","family":"Egan","text":"Ticket 2. No visit. 2 h carried forward."},{"date":"2027-03-01","at":540,"topic":"arrival","family":"Dunn","text":"Ticket 3. Arrived: 2 people, 45 min journey."},{"date":"2027-03-01","at":540,"topic":"arrival","family":"Dunn","text":"Ticket 3. Checked, and waiting for a table."},{"date":"2027-03-01","at":540,"topic":"arrival","family":"Bell","text":"Ticket 4. Arrived: 2 people, 45 min journey."},{"date":"2027-03-01","at":540,"topic":"arrival","family":"Bell","text":"Ticket 4. Checked, and waiting for a table."},{"date":"2027-03-01","at":540,"topic":"arrival","family":"Cole","text":"Ticket 5. Arrived: 2 people, 45 min journey."},{"date":"2027-03-01","at":540,"topic":"arrival","family":"Cole","text":"Ticket 5. Checked, and waiting for a table."},{"date":"2027-03-01","at":540,"topic":"arrival","family":"Egan","text":"Ticket 6. Arrived: 2 people, 45 min journey."},{"date":"2027-03-01","at":540,"topic":"arrival","family":"Egan","text":"Ticket 6. Checked, and waiting for a table."}]}
