{"tunnel":"fleet-12","date":"2027-01-07","run":"a1","entry":"downstream","seq":4,"cm":1365,"type":"side_pipe","clock":10}
{"tunnel":"fleet-12","date":"2027-01-07","run":"a1","entry":"downstream","seq":5,"cm":1585,"type":"joint"}
{"tunnel":"fleet-12","date":"2027-01-07","run":"a1","entry":"downstream","seq":6,"cm":1790,"type":"crack","grade":4,"clock":12}
{"tunnel":"fleet-12","date":"2027-01-07","run":"a1","entry":"downstream","seq":7,"cm":2085,"type":"joint"}
{"tunnel":"fleet-12","date":"2027-01-07","run":"a1","entry":"downstream","seq":8,"cm":2300,"type":"abandoned"}
