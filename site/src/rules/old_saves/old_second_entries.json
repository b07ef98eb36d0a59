{"date":"2027-01-09","is_open":true,"day":{"now":815,"policy":{"closes":960,"visit":60,"guaranteed":30,"make_up":30,"goodbye":5,"patience":10,"walk":15,"priorities":["earlier_cuts","journey","access","time_had"]},"tables":[{"seats":4,"features":["step_free","hearing_loop"],"visit":{"party":{"ticket":7,"details":{"name":"Bell","size":2,"needs":[],"journey":0},"history":{"owed":60,"times_shortened":0,"was_shortened_last":false},"arrived":815,"is_checked":true},"started":815,"usual":60,"guaranteed":30,"made_up":30,"had_until":0}},{"seats":2,"features":[]},{"seats":4,"features":[]},{"seats":6,"features":["step_free"]},{"seats":2,"features":["hearing_loop"]},{"seats":4,"features":[]},{"seats":3,"features":[]},{"seats":4,"features":["quiet"]}],"waiting":[{"ticket":6,"details":{"name":"Ames","size":2,"needs":[],"journey":0},"history":{"owed":60,"times_shortened":0,"was_shortened_last":false},"arrived":815,"is_checked":false},{"ticket":8,"details":{"name":"Diaz","size":2,"needs":[],"journey":0},"history":{"owed":25,"times_shortened":1,"was_shortened_last":true},"arrived":815,"is_checked":false}],"outcomes":[{"party":{"ticket":1,"details":{"name":"Diaz","size":2,"needs":[],"journey":0},"history":{"owed":0,"times_shortened":0,"was_shortened_last":false},"arrived":780,"is_checked":true},"table":0,"started":780,"ended":815,"ending":"stopped","history":{"owed":25,"times_shortened":1,"was_shortened_last":true}},{"party":{"ticket":2,"details":{"name":"Ames","size":2,"needs":[],"journey":0},"history":{"owed":0,"times_shortened":0,"was_shortened_last":false},"arrived":815,"is_checked":false},"started":815,"ended":815,"ending":"missed","history":{"owed":60,"times_shortened":0,"was_shortened_last":false}},{"party":{"ticket":3,"details":{"name":"Bell","size":2,"needs":[],"journey":0},"history":{"owed":0,"times_shortened":0,"was_shortened_last":false},"arrived":815,"is_checked":false},"started":815,"ended":815,"ending":"missed","history":{"owed":60,"times_shortened":0,"was_shortened_last":false}},{"party":{"ticket":4,"details":{"name":"Cole","size":2,"needs":[],"journey":0},"history":{"owed":0,"times_shortened":0,"was_shortened_last":false},"arrived":815,"is_checked":false},"started":815,"ended":815,"ending":"missed","history":{"owed":60,"times_shortened":0,"was_shortened_last":false}},{"party":{"ticket":5,"details":{"name":"Cole","size":2,"needs":[],"journey":0},"history":{"owed":60,"times_shortened":0,"was_shortened_last":false},"arrived":815,"is_checked":false},"started":815,"ended":815,"ending":"missed","history":{"owed":120,"times_shortened":0,"was_shortened_last":false}}],"next_ticket":9},"register":{"families":{"diaz":{"details":{"name":"Diaz","size":2,"needs":[],"journey":0},"history":{"owed":25,"times_shortened":1,"was_shortened_last":true},"visits":[{"date":"2027-01-09","minutes":35,"ending":"stopped"}]},"ames":{"details":{"name":"Ames","size":2,"needs":[],"journey":0},"history":{"owed":60,"times_shortened":0,"was_shortened_last":false},"visits":[{"date":"2027-01-09","minutes":0,"ending":"missed"}]},"bell":{"details":{"name":"Bell","size":2,"needs":[],"journey":0},"history":{"owed":60,"times_shortened":0,"was_shortened_last":false},"visits":[{"date":"2027-01-09","minutes":0,"ending":"missed"}]},"cole":{"details":{"name":"Cole","size":2,"needs":[],"journey":0},"history":{"owed":120,"times_shortened":0,"was_shortened_last":false},"visits":[{"date":"2027-01-09","minutes":0,"ending":"missed"},{"date":"2027-01-09","minutes":0,"ending":"missed"}]}}},"record":[{"date":"2027-01-09","at":780,"topic":"room","family":"","text":"The day was opened. Closing at 16:00. Visits of 1 h, with 30 min guaranteed and up to 30 min made up. 5 min for goodbyes, 10 min to wait for a table and 15 min to the bus. Spared by earlier shortened visits, then length of journey, then access needs, then time at the table."},{"date":"2027-01-09","at":780,"topic":"arrival","family":"Diaz","text":"Ticket 1. Arrived: 2 people, 0 min journey."},{"date":"2027-01-09","at":780,"topic":"arrival","family":"Diaz","text":"Ticket 1. Checked, and waiting for a table."},{"date":"2027-01-09","at":780,"topic":"seating","family":"Diaz","text":"Ticket 1. Seated at table 1 by the coordinator's own choice, guaranteed until 13:30."},{"date":"2027-01-09","at":815,"topic":"departure","family":"Diaz","text":"Ticket 1. Stopped by staff, after 35 min. 25 min carried forward."},{"date":"2027-01-09","at":815,"topic":"arrival","family":"Ames","text":"Ticket 2. Arrived: 2 people, 0 min journey."},{"date":"2027-01-09","at":815,"topic":"departure","family":"Ames","text":"Ticket 2. No visit. 1 h carried forward."},{"date":"2027-01-09","at":815,"topic":"arrival","family":"Bell","text":"Ticket 3. Arrived: 2 people, 0 min journey."},{"date":"2027-01-09","at":815,"topic":"departure","family":"Bell","text":"Ticket 3. No visit. 1 h carried forward."},{"date":"2027-01-09","at":815,"topic":"arrival","family":"Cole","text":"Ticket 4. Arrived: 2 people, 0 min journey."},{"date":"2027-01-09","at":815,"topic":"departure","family":"Cole","text":"Ticket 4. No visit. 1 h carried forward."},{"date":"2027-01-09","at":815,"topic":"arrival","family":"Cole","text":"Ticket 5. Arrived: 2 people, 0 min journey."},{"date":"2027-01-09","at":815,"topic":"departure","family":"Cole","text":"Ticket 5. No visit. 2 h carried forward."},{"date":"2027-01-09","at":815,"topic":"arrival","family":"Ames","text":"Ticket 6. Arrived: 2 people, 0 min journey."},{"date":"2027-01-09","at":815,"topic":"arrival","family":"Bell","text":"Ticket 7. Arrived: 2 people, 0 min journey."},{"date":"2027-01-09","at":815,"topic":"arrival","family":"Bell","text":"Ticket 7. Checked, and waiting for a table."},{"date":"2027-01-09","at":815,"topic":"seating","family":"Bell","text":"Ticket 7. Seated at table 1 by the coordinator's own choice, guaranteed until 14:35, with 30 min made up."},{"date":"2027-01-09","at":815,"topic":"arrival","family":"Diaz","text":"Ticket 8. Arrived: 2 people, 0 min journey."}]}
