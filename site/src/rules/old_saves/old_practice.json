{"date":"2027-01-09","is_open":true,"day":{"now":839,"policy":{"closes":960,"visit":60,"guaranteed":30,"make_up":30,"goodbye":5,"patience":10,"walk":15,"priorities":["earlier_cuts","journey","access","time_had"]},"tables":[{"seats":4,"features":["step_free","hearing_loop"],"visit":{"party":{"ticket":8,"details":{"name":"Rahman","size":3,"needs":[],"journey":55},"history":{"owed":0,"times_shortened":0,"was_shortened_last":false},"arrived":795,"is_checked":true,"family_key":"rahman"},"started":805,"usual":60,"guaranteed":30,"made_up":0,"notice":{"given":835,"goodbye":5,"reason":"only_one"},"had_until":0},"held_for":10},{"seats":2,"features":[],"visit":{"party":{"ticket":3,"details":{"name":"Price","size":2,"needs":[],"journey":15},"history":{"owed":25,"times_shortened":1,"was_shortened_last":true},"arrived":782,"is_checked":true,"family_key":"price"},"started":792,"usual":60,"guaranteed":30,"made_up":25,"had_until":0}},{"seats":4,"features":[],"visit":{"party":{"ticket":6,"details":{"name":"Santos","size":4,"needs":[],"journey":40},"history":{"owed":0,"times_shortened":0,"was_shortened_last":false},"arrived":789,"is_checked":true,"family_key":"santos"},"started":799,"usual":60,"guaranteed":30,"made_up":0,"notice":{"given":836,"goodbye":5,"reason":{"priority":"journey"}},"had_until":0},"held_for":13},{"seats":6,"features":["step_free"],"visit":{"party":{"ticket":9,"details":{"name":"Fairley","size":2,"needs":[],"journey":20},"history":{"owed":0,"times_shortened":0,"was_shortened_last":false},"arrived":804,"is_checked":true,"family_key":"fairley"},"started":826,"usual":60,"guaranteed":30,"made_up":0,"had_until":0}},{"seats":2,"features":["hearing_loop"],"visit":{"party":{"ticket":11,"details":{"name":"O'Rourke","size":2,"needs":[],"journey":125,"last_bus":940},"history":{"owed":0,"times_shortened":0,"was_shortened_last":false},"arrived":818,"is_checked":true,"family_key":"o'rourke"},"started":833,"usual":60,"guaranteed":30,"made_up":0,"had_until":0}},{"seats":4,"features":[],"visit":{"party":{"ticket":7,"details":{"name":"Docherty","size":1,"needs":[],"journey":200,"last_bus":970},"history":{"owed":0,"times_shortened":0,"was_shortened_last":false},"arrived":792,"is_checked":true,"family_key":"docherty"},"started":802,"usual":60,"guaranteed":30,"made_up":0,"had_until":0}},{"seats":3,"features":[],"visit":{"party":{"ticket":4,"details":{"name":"Adeyemi","size":2,"needs":[],"journey":165,"last_bus":950},"history":{"owed":0,"times_shortened":0,"was_shortened_last":false},"arrived":784,"is_checked":true,"family_key":"adeyemi"},"started":794,"usual":60,"guaranteed":30,"made_up":0,"had_until":0}},{"seats":4,"features":["quiet"],"visit":{"party":{"ticket":2,"details":{"name":"Begum","size":3,"needs":["quiet"],"journey":110},"history":{"owed":18,"times_shortened":1,"was_shortened_last":true},"arrived":781,"is_checked":true,"family_key":"begum"},"started":791,"usual":60,"guaranteed":30,"made_up":18,"had_until":0}}],"waiting":[{"ticket":10,"details":{"name":"Nguyen","size":4,"needs":["step_free"],"journey":65},"history":{"owed":0,"times_shortened":0,"was_shortened_last":false},"arrived":811,"is_checked":true,"family_key":"nguyen"},{"ticket":12,"details":{"name":"Mistry","size":6,"needs":[],"journey":45},"history":{"owed":0,"times_shortened":0,"was_shortened_last":false},"arrived":823,"is_checked":true,"family_key":"mistry"},{"ticket":13,"details":{"name":"Gallagher","size":2,"needs":[],"journey":30},"history":{"owed":0,"times_shortened":0,"was_shortened_last":false},"arrived":826,"is_checked":true,"family_key":"gallagher"},{"ticket":14,"details":{"name":"Yilmaz","size":3,"needs":[],"journey":85},"history":{"owed":0,"times_shortened":0,"was_shortened_last":false},"arrived":829,"is_checked":true,"family_key":"yilmaz"},{"ticket":15,"details":{"name":"Sutton","size":1,"needs":["quiet"],"journey":60},"history":{"owed":0,"times_shortened":0,"was_shortened_last":false},"arrived":832,"is_checked":false,"family_key":"sutton"}],"outcomes":[{"party":{"ticket":1,"details":{"name":"Campbell","size":5,"needs":[],"journey":70},"history":{"owed":0,"times_shortened":0,"was_shortened_last":false},"arrived":781,"is_checked":true,"family_key":"campbell"},"table":3,"started":791,"ended":826,"ending":"shortened","history":{"owed":25,"times_shortened":1,"was_shortened_last":true}},{"party":{"ticket":5,"details":{"name":"Llewellyn","size":2,"needs":["hearing_loop"],"journey":80},"history":{"owed":0,"times_shortened":0,"was_shortened_last":false},"arrived":786,"is_checked":true,"family_key":"llewellyn"},"table":4,"started":796,"ended":833,"ending":"shortened","history":{"owed":23,"times_shortened":1,"was_shortened_last":true}}],"next_ticket":16},"register":{"families":{"whitlock":{"details":{"name":"Whitlock","size":2,"needs":["step_free"],"journey":50},"history":{"owed":25,"times_shortened":1,"was_shortened_last":true},"visits":[{"date":"2027-01-02","minutes":35,"ending":"shortened"}]},"nowak":{"details":{"name":"Nowak","size":1,"needs":[],"journey":35},"history":{"owed":23,"times_shortened":1,"was_shortened_last":true},"visits":[{"date":"2027-01-02","minutes":37,"ending":"shortened"}]},"brennan":{"details":{"name":"Brennan","size":2,"needs":[],"journey":25},"history":{"owed":13,"times_shortened":1,"was_shortened_last":true},"visits":[{"date":"2027-01-02","minutes":47,"ending":"shortened"}]},"price":{"details":{"name":"Price","size":2,"needs":[],"journey":15},"history":{"owed":25,"times_shortened":1,"was_shortened_last":true},"visits":[{"date":"2027-01-02","minutes":35,"ending":"shortened"}]},"okafor":{"details":{"name":"Okafor","size":3,"needs":[],"journey":95},"history":{"owed":10,"times_shortened":1,"was_shortened_last":true},"visits":[{"date":"2027-01-02","minutes":50,"ending":"shortened"}]},"begum":{"details":{"name":"Begum","size":3,"needs":["quiet"],"journey":110},"history":{"owed":18,"times_shortened":1,"was_shortened_last":true},"visits":[{"date":"2027-01-02","minutes":42,"ending":"shortened"}]},"haddad":{"details":{"name":"Haddad","size":4,"needs":[],"journey":140,"last_bus":965},"history":{"owed":0,"times_shortened":0,"was_shortened_last":false},"visits":[{"date":"2027-01-02","minutes":60,"ending":"full"}]},"adeyemi":{"details":{"name":"Adeyemi","size":2,"needs":[],"journey":165,"last_bus":950},"history":{"owed":0,"times_shortened":0,"was_shortened_last":false},"visits":[{"date":"2027-01-02","minutes":60,"ending":"full"}]},"campbell":{"details":{"name":"Campbell","size":5,"needs":[],"journey":70},"history":{"owed":25,"times_shortened":1,"was_shortened_last":true},"visits":[{"date":"2027-01-02","minutes":60,"ending":"full"},{"date":"2027-01-09","minutes":35,"ending":"shortened"}]},"santos":{"details":{"name":"Santos","size":4,"needs":[],"journey":40},"history":{"owed":0,"times_shortened":0,"was_shortened_last":false},"visits":[{"date":"2027-01-02","minutes":60,"ending":"full"}]},"docherty":{"details":{"name":"Docherty","size":1,"needs":[],"journey":200,"last_bus":970},"history":{"owed":0,"times_shortened":0,"was_shortened_last":false},"visits":[{"date":"2027-01-02","minutes":60,"ending":"full"}]},"llewellyn":{"details":{"name":"Llewellyn","size":2,"needs":["hearing_loop"],"journey":80},"history":{"owed":23,"times_shortened":1,"was_shortened_last":true},"visits":[{"date":"2027-01-02","minutes":60,"ending":"full"},{"date":"2027-01-09","minutes":37,"ending":"shortened"}]},"rahman":{"details":{"name":"Rahman","size":3,"needs":[],"journey":55},"history":{"owed":0,"times_shortened":0,"was_shortened_last":false},"visits":[{"date":"2027-01-02","minutes":60,"ending":"full"}]},"fairley":{"details":{"name":"Fairley","size":2,"needs":[],"journey":20},"history":{"owed":0,"times_shortened":0,"was_shortened_last":false},"visits":[{"date":"2027-01-02","minutes":60,"ending":"full"}]}}}}
