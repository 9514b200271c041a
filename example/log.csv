date,event,page,component,criterion,element,setup,severity,until,note
2026-10-05,found,/,header,2.1.1,Menu button,keyboard,critical,,Can't be reached by Tab
2026-10-05,found,/cart,,3.3.2,Coupon field,keyboard,serious,,No label
2026-10-05,found,/cart,,3.3.2,Coupon field,screen reader,serious,,
2026-10-05,found,/cart,chat,4.1.3,New message,screen reader,serious,,Isn't announced
2026-10-05,found,/contact,,2.4.2,,screen reader,minor,,The page has no title
2026-10-09,claimed,,header,2.1.1,Menu button,,,,
2026-10-12,passed,/,header,2.1.1,Menu button,keyboard,,,
2026-10-12,passed,/contact,,2.4.2,,screen reader,,,
2026-10-20,waived,,chat,4.1.3,New message,,,2027-03-31,Waiting for the vendor
2026-11-02,claimed,/cart,,3.3.2,Coupon field,,,,
2026-11-16,passed,/cart,,3.3.2,Coupon field,keyboard,,,
2027-01-04,found,/contact,Header,2.1.1,menu button,keyboard,critical,,After the redesign
