{"date":"2027-02-22","is_open":false,"day":{"now":900,"policy":{"closes":960,"visit":60,"guaranteed":30,"make_up":30,"goodbye":5,"patience":10,"walk":15,"priorities":["earlier_cuts","journey","access","time_had"]},"tables":[{"seats":4,"features":[]}],"waiting":[],"outcomes":[{"party":{"ticket":1,"details":{"name":"Cole","size":2,"needs":[],"journey":45},"history":{"owed":0,"times_shortened":0,"was_shortened_last":false},"arrived":900,"is_checked":true,"family_key":"cole"},"started":900,"ended":900,"ending":"missed","history":{"owed":60,"times_shortened":0,"was_shortened_last":false}}],"next_ticket":2},"register":{"families":{"cole":{"details":{"name":"Cole","size":2,"needs":[],"journey":45},"history":{"owed":60,"times_shortened":0,"was_shortened_last":false},"visits":[{"date":"2027-02-22","minutes":0,"ending":"missed"}]}}},"record":[{"date":"2027-02-22","at":900,"topic":"room","family":"","text":"The day was opened. Closing at 16:00. Visits of 1 h, with 30 min guaranteed and up to 30 min made up. 5 min for goodbyes, 10 min to wait for a table and 15 min to the bus. Spared by earlier shortened visits, then length of journey, then access needs, then time at the table."},{"date":"2027-02-22","at":900,"topic":"arrival","family":"Cole","text":"Ticket 1. Arrived: 2 people, 45 min journey."},{"date":"2027-02-22","at":900,"topic":"arrival","family":"Cole","text":"Ticket 1. Checked, and waiting for a table."},{"date":"2027-02-22","at":900,"topic":"departure","family":"Cole","text":"Ticket 1. No visit. 1 h carried forward."},{"date":"2027-02-22","at":900,"topic":"room","family":"","text":"The day was closed."}]}
