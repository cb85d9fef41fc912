{"tunnel":"fleet-12","date":"2027-01-07","run":"a1","entry":"downstream","seq":1,"cm":500,"type":"joint"}
{"tunnel":"fleet-12","date":"2027-01-07","run":"a1","entry":"downstream","seq":2,"cm":1085,"type":"joint"}
{"tunnel":"fleet-12","date":"2027-01-07","run":"a1","entry":"downstream","seq":3,"cm":1235,"type":"crack","grade":3,"clock":9}
{"tunnel":"fleet-12","date":"2027-01-07","run":"a1","entry":"downstream","seq":4,"cm":1365,"type":"side_pipe","clock":10}
