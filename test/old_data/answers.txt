/entries {"total":2,"entries":[{"id":"0664761d5bcd103adb85149722078026","headword":"qucha"},{"id":"0664761d5bd0f85b8c6b4d95c61ca69b","headword":"yaku"}]}
/editions/quito {"region":"quito","revision":22,"total":2,"entries":[{"id":"0664761d5bcd103adb85149722078026","headword":"kucha","meanings":[{"id":"0664761d5be098f7d09d9c0233d5c9e9","number":1,"gloss":"hollow","spellings":["kucha"],"examples":[{"sentence":"merged twice"}],"references":[]},{"id":"0664761d5bdcb0897b6a3e1728584d9c","number":2,"gloss":"bay","spellings":[],"examples":[{"sentence":"chosen"}],"references":[]}]},{"id":"0664761d5bd0f85b8c6b4d95c61ca69b","headword":"yaku","meanings":[{"id":"0664761d5bd0fa36fcbf9cc87672651d","number":1,"gloss":"sap","spellings":[],"examples":[{"sentence":"moved"}],"references":[{"entry":"0664761d5bcd103adb85149722078026","headword":"kucha","number":1}]}]}]}
/editions/cusco {"region":"cusco","revision":22,"total":2,"entries":[{"id":"0664761d5bcd103adb85149722078026","headword":"qucha","meanings":[{"id":"0664761d5be098f7d09d9c0233d5c9e9","number":1,"gloss":"hollow","spellings":[],"examples":[{"sentence":"merged twice"}],"references":[]},{"id":"0664761d5bdcb0897b6a3e1728584d9c","number":2,"gloss":"bay","spellings":[],"examples":[{"sentence":"chosen"}],"references":[]}]},{"id":"0664761d5bd0f85b8c6b4d95c61ca69b","headword":"yaku","meanings":[{"id":"0664761d5bd0f9b2635a02a89fc108d6","number":1,"gloss":"water","spellings":[],"examples":[],"references":[]},{"id":"0664761d5bd0fa36fcbf9cc87672651d","number":2,"gloss":"sap","spellings":[],"examples":[{"sentence":"moved"}],"references":[{"entry":"0664761d5bcd103adb85149722078026","headword":"qucha","number":1}]}]}]}
/waiting {"contributions":[{"id":"0664761d5be868b1d99f6f840dc3707c","author":"m0664761d5b678000f0920fb92e095f10","key":"1","received_at":"2027-01-07T07:52:01.745Z","content":{"type":"example","sentence":"waits"},"status":"waiting","meaning":{"id":"0664761d5bcd11c3feab77b4dc0e36b8","entry":"0664761d5bcd103adb85149722078026","gloss":"sea","fate":"merged","candidates":[{"id":"0664761d5be098f7d09d9c0233d5c9e9","entry":"0664761d5bcd103adb85149722078026","headword":"qucha","number":1,"gloss":"hollow"},{"id":"0664761d5bdcb0897b6a3e1728584d9c","entry":"0664761d5bcd103adb85149722078026","headword":"qucha","number":2,"gloss":"bay"}]}},{"id":"0664761d5bec51950b36b5e0bae7408f","author":"m0664761d5b678000f0920fb92e095f10","key":"3","received_at":"2027-01-07T07:52:01.746Z","content":{"type":"example","sentence":"withdrawn"},"status":"waiting","meaning":{"id":"0664761d5bd4e18ece817556c821f246","entry":"0664761d5bd4e0c41601663ee1a59b6b","gloss":"liquid","fate":"withdrawn","candidates":[]}},{"id":"0664761d5bfbf1faea87d023162af878","author":"m0664761d5b678000f0920fb92e095f10","key":"9","received_at":"2027-01-07T07:52:01.750Z","content":{"type":"reference","target":"0664761d5bcd11c3feab77b4dc0e36b8"},"status":"waiting","meaning":{"id":"0664761d5bd0f9b2635a02a89fc108d6","entry":"0664761d5bd0f85b8c6b4d95c61ca69b","gloss":"water","fate":"current","home":{"id":"0664761d5bd0f9b2635a02a89fc108d6","entry":"0664761d5bd0f85b8c6b4d95c61ca69b","headword":"yaku","number":1,"gloss":"water"}},"target":{"id":"0664761d5bcd11c3feab77b4dc0e36b8","entry":"0664761d5bcd103adb85149722078026","gloss":"sea","fate":"merged","candidates":[{"id":"0664761d5be098f7d09d9c0233d5c9e9","entry":"0664761d5bcd103adb85149722078026","headword":"qucha","number":1,"gloss":"hollow"},{"id":"0664761d5bdcb0897b6a3e1728584d9c","entry":"0664761d5bcd103adb85149722078026","headword":"qucha","number":2,"gloss":"bay"}]}}]}
/contributions {"contributions":[{"id":"0664761d5be868b1d99f6f840dc3707c","author":"m0664761d5b678000f0920fb92e095f10","key":"1","received_at":"2027-01-07T07:52:01.745Z","content":{"type":"example","sentence":"waits"},"status":"waiting","meaning":{"id":"0664761d5bcd11c3feab77b4dc0e36b8","entry":"0664761d5bcd103adb85149722078026","gloss":"sea","fate":"merged","candidates":[{"id":"0664761d5be098f7d09d9c0233d5c9e9","entry":"0664761d5bcd103adb85149722078026","headword":"qucha","number":1,"gloss":"hollow"},{"id":"0664761d5bdcb0897b6a3e1728584d9c","entry":"0664761d5bcd103adb85149722078026","headword":"qucha","number":2,"gloss":"bay"}]}},{"id":"0664761d5bec5024d059e21b6a5bc53d","author":"m0664761d5b678000f0920fb92e095f10","key":"2","received_at":"2027-01-07T07:52:01.746Z","content":{"type":"example","sentence":"merged twice"},"status":"attached","meaning":{"id":"0664761d5bcd13c374c2757fcc3f1225","entry":"0664761d5bcd103adb85149722078026","gloss":"pool","fate":"merged","home":{"id":"0664761d5be098f7d09d9c0233d5c9e9","entry":"0664761d5bcd103adb85149722078026","headword":"qucha","number":1,"gloss":"hollow"}}},{"id":"0664761d5bec51950b36b5e0bae7408f","author":"m0664761d5b678000f0920fb92e095f10","key":"3","received_at":"2027-01-07T07:52:01.746Z","content":{"type":"example","sentence":"withdrawn"},"status":"waiting","meaning":{"id":"0664761d5bd4e18ece817556c821f246","entry":"0664761d5bd4e0c41601663ee1a59b6b","gloss":"liquid","fate":"withdrawn","candidates":[]}},{"id":"0664761d5bf038fde6a1a8c9b7b05486","author":"m0664761d5b678000f0920fb92e095f10","key":"4","received_at":"2027-01-07T07:52:01.747Z","content":{"type":"example","sentence":"chosen"},"status":"attached","meaning":{"id":"0664761d5bdcb0897b6a3e1728584d9c","entry":"0664761d5bcd103adb85149722078026","gloss":"bay","fate":"current","home":{"id":"0664761d5bdcb0897b6a3e1728584d9c","entry":"0664761d5bcd103adb85149722078026","headword":"qucha","number":2,"gloss":"bay"}}},{"id":"0664761d5bf42031f86c1763b660493d","author":"m0664761d5b678000f0920fb92e095f10","key":"5","received_at":"2027-01-07T07:52:01.748Z","content":{"type":"example","sentence":"moved"},"status":"attached","meaning":{"id":"0664761d5bd0fa36fcbf9cc87672651d","entry":"0664761d5bd0f85b8c6b4d95c61ca69b","gloss":"sap","fate":"current","home":{"id":"0664761d5bd0fa36fcbf9cc87672651d","entry":"0664761d5bd0f85b8c6b4d95c61ca69b","headword":"yaku","number":2,"gloss":"sap"}}},{"id":"0664761d5bf421505a0ff95394331e4c","author":"m0664761d5b678000f0920fb92e095f10","key":"6","received_at":"2027-01-07T07:52:01.748Z","content":{"type":"example","sentence":"rejected"},"status":"rejected","meaning":{"id":"0664761d5bdcb0897b6a3e1728584d9c","entry":"0664761d5bcd103adb85149722078026","gloss":"bay","fate":"current","home":{"id":"0664761d5bdcb0897b6a3e1728584d9c","entry":"0664761d5bcd103adb85149722078026","headword":"qucha","number":2,"gloss":"bay"}}},{"id":"0664761d5bf808941eeda49c42b88ff6","author":"m0664761d5b678000f0920fb92e095f10","key":"7","received_at":"2027-01-07T07:52:01.749Z","content":{"type":"spelling","region":"quito","form":"kucha"},"status":"attached","meaning":{"id":"0664761d5bcd14132153632cb3ee6a90","entry":"0664761d5bcd103adb85149722078026","gloss":"puddle","fate":"merged","home":{"id":"0664761d5be098f7d09d9c0233d5c9e9","entry":"0664761d5bcd103adb85149722078026","headword":"qucha","number":1,"gloss":"hollow"}}},{"id":"0664761d5bfbf0ca6dc529fd29df7052","author":"m0664761d5b678000f0920fb92e095f10","key":"8","received_at":"2027-01-07T07:52:01.750Z","content":{"type":"reference","target":"0664761d5bcd13c374c2757fcc3f1225"},"status":"attached","meaning":{"id":"0664761d5bd0fa36fcbf9cc87672651d","entry":"0664761d5bd0f85b8c6b4d95c61ca69b","gloss":"sap","fate":"current","home":{"id":"0664761d5bd0fa36fcbf9cc87672651d","entry":"0664761d5bd0f85b8c6b4d95c61ca69b","headword":"yaku","number":2,"gloss":"sap"}},"target":{"id":"0664761d5bcd13c374c2757fcc3f1225","entry":"0664761d5bcd103adb85149722078026","gloss":"pool","fate":"merged","home":{"id":"0664761d5be098f7d09d9c0233d5c9e9","entry":"0664761d5bcd103adb85149722078026","headword":"qucha","number":1,"gloss":"hollow"}}},{"id":"0664761d5bfbf1faea87d023162af878","author":"m0664761d5b678000f0920fb92e095f10","key":"9","received_at":"2027-01-07T07:52:01.750Z","content":{"type":"reference","target":"0664761d5bcd11c3feab77b4dc0e36b8"},"status":"waiting","meaning":{"id":"0664761d5bd0f9b2635a02a89fc108d6","entry":"0664761d5bd0f85b8c6b4d95c61ca69b","gloss":"water","fate":"current","home":{"id":"0664761d5bd0f9b2635a02a89fc108d6","entry":"0664761d5bd0f85b8c6b4d95c61ca69b","headword":"yaku","number":1,"gloss":"water"}},"target":{"id":"0664761d5bcd11c3feab77b4dc0e36b8","entry":"0664761d5bcd103adb85149722078026","gloss":"sea","fate":"merged","candidates":[{"id":"0664761d5be098f7d09d9c0233d5c9e9","entry":"0664761d5bcd103adb85149722078026","headword":"qucha","number":1,"gloss":"hollow"},{"id":"0664761d5bdcb0897b6a3e1728584d9c","entry":"0664761d5bcd103adb85149722078026","headword":"qucha","number":2,"gloss":"bay"}]}}]}
/entries/0664761d5bcd103adb85149722078026 {"id":"0664761d5bcd103adb85149722078026","headword":"qucha","meanings":[{"id":"0664761d5be098f7d09d9c0233d5c9e9","number":1,"gloss":"hollow","regions":[],"examples":[{"id":"0664761d5bec5024d059e21b6a5bc53d","sentence":"merged twice"}],"spellings":[{"id":"0664761d5bf808941eeda49c42b88ff6","region":"quito","form":"kucha"}],"references":[]},{"id":"0664761d5bdcb0897b6a3e1728584d9c","number":2,"gloss":"bay","regions":[],"examples":[{"id":"0664761d5bf038fde6a1a8c9b7b05486","sentence":"chosen"}],"spellings":[],"references":[]}],"waiting":1}
/entries/0664761d5bd0f85b8c6b4d95c61ca69b {"id":"0664761d5bd0f85b8c6b4d95c61ca69b","headword":"yaku","meanings":[{"id":"0664761d5bd0f9b2635a02a89fc108d6","number":1,"gloss":"water","regions":["cusco"],"examples":[],"spellings":[],"references":[]},{"id":"0664761d5bd0fa36fcbf9cc87672651d","number":2,"gloss":"sap","regions":[],"examples":[{"id":"0664761d5bf42031f86c1763b660493d","sentence":"moved"}],"spellings":[],"references":[{"id":"0664761d5bfbf0ca6dc529fd29df7052","target":{"id":"0664761d5be098f7d09d9c0233d5c9e9","entry":"0664761d5bcd103adb85149722078026","headword":"qucha","number":1,"gloss":"hollow"}}]}],"waiting":1}
/entries/0664761d5bd4e0c41601663ee1a59b6b {"id":"0664761d5bd4e0c41601663ee1a59b6b","headword":"unu","meanings":[],"waiting":1}
/waiting?entry=0664761d5bcd103adb85149722078026 {"contributions":[{"id":"0664761d5be868b1d99f6f840dc3707c","author":"m0664761d5b678000f0920fb92e095f10","key":"1","received_at":"2027-01-07T07:52:01.745Z","content":{"type":"example","sentence":"waits"},"status":"waiting","meaning":{"id":"0664761d5bcd11c3feab77b4dc0e36b8","entry":"0664761d5bcd103adb85149722078026","gloss":"sea","fate":"merged","candidates":[{"id":"0664761d5be098f7d09d9c0233d5c9e9","entry":"0664761d5bcd103adb85149722078026","headword":"qucha","number":1,"gloss":"hollow"},{"id":"0664761d5bdcb0897b6a3e1728584d9c","entry":"0664761d5bcd103adb85149722078026","headword":"qucha","number":2,"gloss":"bay"}]}},{"id":"0664761d5bfbf1faea87d023162af878","author":"m0664761d5b678000f0920fb92e095f10","key":"9","received_at":"2027-01-07T07:52:01.750Z","content":{"type":"reference","target":"0664761d5bcd11c3feab77b4dc0e36b8"},"status":"waiting","meaning":{"id":"0664761d5bd0f9b2635a02a89fc108d6","entry":"0664761d5bd0f85b8c6b4d95c61ca69b","gloss":"water","fate":"current","home":{"id":"0664761d5bd0f9b2635a02a89fc108d6","entry":"0664761d5bd0f85b8c6b4d95c61ca69b","headword":"yaku","number":1,"gloss":"water"}},"target":{"id":"0664761d5bcd11c3feab77b4dc0e36b8","entry":"0664761d5bcd103adb85149722078026","gloss":"sea","fate":"merged","candidates":[{"id":"0664761d5be098f7d09d9c0233d5c9e9","entry":"0664761d5bcd103adb85149722078026","headword":"qucha","number":1,"gloss":"hollow"},{"id":"0664761d5bdcb0897b6a3e1728584d9c","entry":"0664761d5bcd103adb85149722078026","headword":"qucha","number":2,"gloss":"bay"}]}}]}
/waiting?entry=0664761d5bd0f85b8c6b4d95c61ca69b {"contributions":[{"id":"0664761d5bfbf1faea87d023162af878","author":"m0664761d5b678000f0920fb92e095f10","key":"9","received_at":"2027-01-07T07:52:01.750Z","content":{"type":"reference","target":"0664761d5bcd11c3feab77b4dc0e36b8"},"status":"waiting","meaning":{"id":"0664761d5bd0f9b2635a02a89fc108d6","entry":"0664761d5bd0f85b8c6b4d95c61ca69b","gloss":"water","fate":"current","home":{"id":"0664761d5bd0f9b2635a02a89fc108d6","entry":"0664761d5bd0f85b8c6b4d95c61ca69b","headword":"yaku","number":1,"gloss":"water"}},"target":{"id":"0664761d5bcd11c3feab77b4dc0e36b8","entry":"0664761d5bcd103adb85149722078026","gloss":"sea","fate":"merged","candidates":[{"id":"0664761d5be098f7d09d9c0233d5c9e9","entry":"0664761d5bcd103adb85149722078026","headword":"qucha","number":1,"gloss":"hollow"},{"id":"0664761d5bdcb0897b6a3e1728584d9c","entry":"0664761d5bcd103adb85149722078026","headword":"qucha","number":2,"gloss":"bay"}]}}]}
/waiting?entry=0664761d5bd4e0c41601663ee1a59b6b {"contributions":[{"id":"0664761d5bec51950b36b5e0bae7408f","author":"m0664761d5b678000f0920fb92e095f10","key":"3","received_at":"2027-01-07T07:52:01.746Z","content":{"type":"example","sentence":"withdrawn"},"status":"waiting","meaning":{"id":"0664761d5bd4e18ece817556c821f246","entry":"0664761d5bd4e0c41601663ee1a59b6b","gloss":"liquid","fate":"withdrawn","candidates":[]}}]}
/meanings/0664761d5bcd11c3feab77b4dc0e36b8 {"id":"0664761d5bcd11c3feab77b4dc0e36b8","entry":"0664761d5bcd103adb85149722078026","gloss":"sea","fate":"merged","candidates":[{"id":"0664761d5be098f7d09d9c0233d5c9e9","entry":"0664761d5bcd103adb85149722078026","headword":"qucha","number":1,"gloss":"hollow"},{"id":"0664761d5bdcb0897b6a3e1728584d9c","entry":"0664761d5bcd103adb85149722078026","headword":"qucha","number":2,"gloss":"bay"}]}
/meanings/0664761d5bcd12821c79a42393aae323 {"id":"0664761d5bcd12821c79a42393aae323","entry":"0664761d5bcd103adb85149722078026","gloss":"ocean","fate":"merged","candidates":[{"id":"0664761d5be098f7d09d9c0233d5c9e9","entry":"0664761d5bcd103adb85149722078026","headword":"qucha","number":1,"gloss":"hollow"},{"id":"0664761d5bdcb0897b6a3e1728584d9c","entry":"0664761d5bcd103adb85149722078026","headword":"qucha","number":2,"gloss":"bay"}]}
/meanings/0664761d5bcd13c374c2757fcc3f1225 {"id":"0664761d5bcd13c374c2757fcc3f1225","entry":"0664761d5bcd103adb85149722078026","gloss":"pool","fate":"merged","home":{"id":"0664761d5be098f7d09d9c0233d5c9e9","entry":"0664761d5bcd103adb85149722078026","headword":"qucha","number":1,"gloss":"hollow"}}
/meanings/0664761d5bcd14132153632cb3ee6a90 {"id":"0664761d5bcd14132153632cb3ee6a90","entry":"0664761d5bcd103adb85149722078026","gloss":"puddle","fate":"merged","home":{"id":"0664761d5be098f7d09d9c0233d5c9e9","entry":"0664761d5bcd103adb85149722078026","headword":"qucha","number":1,"gloss":"hollow"}}
/meanings/0664761d5bd0f9b2635a02a89fc108d6 {"id":"0664761d5bd0f9b2635a02a89fc108d6","entry":"0664761d5bd0f85b8c6b4d95c61ca69b","gloss":"water","fate":"current","home":{"id":"0664761d5bd0f9b2635a02a89fc108d6","entry":"0664761d5bd0f85b8c6b4d95c61ca69b","headword":"yaku","number":1,"gloss":"water"}}
/meanings/0664761d5bd0fa36fcbf9cc87672651d {"id":"0664761d5bd0fa36fcbf9cc87672651d","entry":"0664761d5bd0f85b8c6b4d95c61ca69b","gloss":"sap","fate":"current","home":{"id":"0664761d5bd0fa36fcbf9cc87672651d","entry":"0664761d5bd0f85b8c6b4d95c61ca69b","headword":"yaku","number":2,"gloss":"sap"}}
/meanings/0664761d5bd4e18ece817556c821f246 {"id":"0664761d5bd4e18ece817556c821f246","entry":"0664761d5bd4e0c41601663ee1a59b6b","gloss":"liquid","fate":"withdrawn","candidates":[]}
/meanings/0664761d5bd8c877c3313bd707ec9188 {"id":"0664761d5bd8c877c3313bd707ec9188","entry":"0664761d5bcd103adb85149722078026","gloss":"salt water","fate":"split","candidates":[{"id":"0664761d5be098f7d09d9c0233d5c9e9","entry":"0664761d5bcd103adb85149722078026","headword":"qucha","number":1,"gloss":"hollow"},{"id":"0664761d5bdcb0897b6a3e1728584d9c","entry":"0664761d5bcd103adb85149722078026","headword":"qucha","number":2,"gloss":"bay"}]}
/meanings/0664761d5bdcb0897b6a3e1728584d9c {"id":"0664761d5bdcb0897b6a3e1728584d9c","entry":"0664761d5bcd103adb85149722078026","gloss":"bay","fate":"current","home":{"id":"0664761d5bdcb0897b6a3e1728584d9c","entry":"0664761d5bcd103adb85149722078026","headword":"qucha","number":2,"gloss":"bay"}}
/meanings/0664761d5bdcb166a5cbdb3f7bef66e8 {"id":"0664761d5bdcb166a5cbdb3f7bef66e8","entry":"0664761d5bcd103adb85149722078026","gloss":"gulf","fate":"merged","home":{"id":"0664761d5be098f7d09d9c0233d5c9e9","entry":"0664761d5bcd103adb85149722078026","headword":"qucha","number":1,"gloss":"hollow"}}
/meanings/0664761d5bdcb23372d5d4fc181b4a12 {"id":"0664761d5bdcb23372d5d4fc181b4a12","entry":"0664761d5bcd103adb85149722078026","gloss":"basin","fate":"merged","home":{"id":"0664761d5be098f7d09d9c0233d5c9e9","entry":"0664761d5bcd103adb85149722078026","headword":"qucha","number":1,"gloss":"hollow"}}
/meanings/0664761d5be098f7d09d9c0233d5c9e9 {"id":"0664761d5be098f7d09d9c0233d5c9e9","entry":"0664761d5bcd103adb85149722078026","gloss":"hollow","fate":"current","home":{"id":"0664761d5be098f7d09d9c0233d5c9e9","entry":"0664761d5bcd103adb85149722078026","headword":"qucha","number":1,"gloss":"hollow"}}
