{"date":"2025-12-13","is_open":true,"day":{"now":780,"policy":{"closes":960,"visit":60,"guaranteed":30,"make_up":30,"goodbye":5,"patience":10,"walk":15,"priorities":["earlier_cuts","journey","access","time_had"]},"tables":[{"seats":4,"features":["step_free","hearing_loop"]},{"seats":2,"features":[]},{"seats":4,"features":[]},{"seats":6,"features":["step_free"]},{"seats":2,"features":["hearing_loop"]},{"seats":4,"features":[]},{"seats":3,"features":[]},{"seats":4,"features":["quiet"]}],"waiting":[{"ticket":1,"details":{"name":"Le Roux","size":2,"needs":[],"journey":0},"history":{"owed":0,"times_shortened":0,"was_shortened_last":false},"arrived":780,"is_checked":false},{"ticket":2,"details":{"name":"N'Dour","size":2,"needs":[],"journey":0},"history":{"owed":0,"times_shortened":0,"was_shortened_last":false},"arrived":780,"is_checked":false},{"ticket":3,"details":{"name":"N’Dour","size":2,"needs":[],"journey":0},"history":{"owed":0,"times_shortened":0,"was_shortened_last":false},"arrived":780,"is_checked":false}],"outcomes":[],"next_ticket":4},"register":{"families":{"o'neil":{"details":{"name":"O'Neil","size":2,"needs":[],"journey":0},"history":{"owed":60,"times_shortened":0,"was_shortened_last":false},"visits":[{"date":"2025-12-06","minutes":0,"ending":"missed"}]},"d'arcy":{"details":{"name":"D'Arcy","size":2,"needs":[],"journey":0},"history":{"owed":60,"times_shortened":0,"was_shortened_last":false},"visits":[{"date":"2025-12-06","minutes":0,"ending":"missed"}]},"le  roux":{"details":{"name":"Le  Roux","size":2,"needs":[],"journey":0},"history":{"owed":60,"times_shortened":0,"was_shortened_last":false},"visits":[{"date":"2025-12-06","minutes":0,"ending":"missed"}]},"o‘shea":{"details":{"name":"O‘Shea","size":2,"needs":[],"journey":0},"history":{"owed":60,"times_shortened":0,"was_shortened_last":false},"visits":[{"date":"2025-12-06","minutes":0,"ending":"missed"}]},"d’arcy":{"details":{"name":"D’Arcy","size":2,"needs":[],"journey":0},"history":{"owed":40,"times_shortened":0,"was_shortened_last":false},"visits":[{"date":"2025-12-06","minutes":20,"ending":"closing"}]}}},"record":[{"date":"2025-12-06","at":780,"topic":"room","family":"","text":"The day was opened. Closing at 16:00. Visits of 1 h, with 30 min guaranteed and up to 30 min made up. 5 min for goodbyes, 10 min to wait for a table and 15 min to the bus. Spared by earlier shortened visits, then length of journey, then access needs, then time at the table."},{"date":"2025-12-06","at":780,"topic":"arrival","family":"O'Neil","text":"Ticket 1. Arrived: 2 people, 0 min journey."},{"date":"2025-12-06","at":780,"topic":"departure","family":"O'Neil","text":"Ticket 1. No visit. 1 h carried forward."},{"date":"2025-12-06","at":780,"topic":"arrival","family":"D'Arcy","text":"Ticket 2. Arrived: 2 people, 0 min journey."},{"date":"2025-12-06","at":780,"topic":"departure","family":"D'Arcy","text":"Ticket 2. No visit. 1 h carried forward."},{"date":"2025-12-06","at":780,"topic":"arrival","family":"Le  Roux","text":"Ticket 3. Arrived: 2 people, 0 min journey."},{"date":"2025-12-06","at":780,"topic":"departure","family":"Le  Roux","text":"Ticket 3. No visit. 1 h carried forward."},{"date":"2025-12-06","at":780,"topic":"arrival","family":"O‘Shea","text":"Ticket 4. Arrived: 2 people, 0 min journey."},{"date":"2025-12-06","at":780,"topic":"departure","family":"O‘Shea","text":"Ticket 4. No visit. 1 h carried forward."},{"date":"2025-12-06","at":780,"topic":"arrival","family":"D’Arcy","text":"Ticket 5. Arrived: 2 people, 0 min journey."},{"date":"2025-12-06","at":780,"topic":"arrival","family":"D’Arcy","text":"Ticket 5. Checked, and waiting for a table."},{"date":"2025-12-06","at":780,"topic":"seating","family":"D’Arcy","text":"Ticket 5. Seated at table 1 by the coordinator's own choice, guaranteed until 13:30."},{"date":"2025-12-06","at":800,"topic":"departure","family":"D’Arcy","text":"Ticket 5. Room closed, after 20 min. 40 min carried forward."},{"date":"2025-12-06","at":800,"topic":"room","family":"","text":"The day was closed."},{"date":"2025-12-13","at":780,"topic":"room","family":"","text":"The day was opened. Closing at 16:00. Visits of 1 h, with 30 min guaranteed and up to 30 min made up. 5 min for goodbyes, 10 min to wait for a table and 15 min to the bus. Spared by earlier shortened visits, then length of journey, then access needs, then time at the table."},{"date":"2025-12-13","at":780,"topic":"arrival","family":"Le Roux","text":"Ticket 1. Arrived: 2 people, 0 min journey."},{"date":"2025-12-13","at":780,"topic":"arrival","family":"N'Dour","text":"Ticket 2. Arrived: 2 people, 0 min journey."},{"date":"2025-12-13","at":780,"topic":"arrival","family":"N’Dour","text":"Ticket 3. Arrived: 2 people, 0 min journey."}]}
