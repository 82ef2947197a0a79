record,name,truck,start,end,place,end_place,odometer,end_odometer,latitude,longitude
yard,Carlisle Yard,,,,,,,,40.23,-77.12
yard,Allentown Yard,,,,,,,,40.58,-75.62
place,York Cold Storage,,,,,,,,39.98,-76.73
place,Lancaster Foods,,,,,,,,40.06,-76.33
place,Hagerstown Depot,,,,,,,,39.64,-77.72
place,Scranton Depot,,,,,,,,41.41,-75.66
place,Pittston Truck Stop,,,,,,,,41.32,-75.76
place,Baltimore Port,,,,,,,,39.26,-76.55
place,Harrisburg Truck Center,,,,,,,,40.31,-76.85
place,Altoona Mill,,,,,,,,40.49,-78.4
driver,Dana Okafor,,,,,,,,,
driver,Luis Herrera,,,,,,,,,
driver,Priya Nair,,,,,,,,,
driver,Walt Brennan,,,,,,,,,
driver,June Kowalski,,,,,,,,,
driver,Marcus Tate,,,,,,,,,
mechanic,Ray Dombrowski,,,,,,,,,
mechanic,Tess Lindqvist,,,,,,,,,
duty,Dana Okafor,,2027-01-04 05:30,2027-01-04 05:45,Carlisle Yard,,,,,
move,Dana Okafor,214,2027-01-04 05:45,2027-01-04 07:24,Carlisle Yard,Altoona Mill,286441.9,286526.3,,
duty,Priya Nair,,2027-01-04 06:00,2027-01-04 06:15,Allentown Yard,,,,,
duty,Ray Dombrowski,,2027-01-04 06:00,2027-01-04 14:30,Carlisle Yard,,,,,
move,Priya Nair,230,2027-01-04 06:15,2027-01-04 07:29,Allentown Yard,Lancaster Foods,88731.2,88794.0,,
duty,Walt Brennan,,2027-01-04 07:00,2027-01-04 07:15,Carlisle Yard,,,,,
move,Walt Brennan,207,2027-01-04 07:15,2027-01-04 08:29,Carlisle Yard,Hagerstown Depot,411820.4,411883.0,,
duty,Dana Okafor,,2027-01-04 07:24,2027-01-04 07:54,Altoona Mill,,,,,
duty,Priya Nair,,2027-01-04 07:29,2027-01-04 08:29,Lancaster Foods,,,,,
move,Dana Okafor,214,2027-01-04 07:54,2027-01-04 09:32,Altoona Mill,Hagerstown Depot,286526.3,286609.6,,
duty,Marcus Tate,,2027-01-04 08:00,2027-01-04 15:00,York Cold Storage,,,,,
duty,Walt Brennan,,2027-01-04 08:29,2027-01-04 09:44,Hagerstown Depot,,,,,
move,Priya Nair,230,2027-01-04 08:29,2027-01-04 09:49,Lancaster Foods,Baltimore Port,88794.0,88862.4,,
duty,Luis Herrera,,2027-01-04 08:30,2027-01-04 08:45,Allentown Yard,,,,,
move,Luis Herrera,221,2027-01-04 08:45,2027-01-04 10:43,Allentown Yard,Carlisle Yard,193057.7,193157.6,,
duty,June Kowalski,,2027-01-04 09:00,2027-01-04 09:15,Carlisle Yard,,,,,
move,June Kowalski,236,2027-01-04 09:15,2027-01-04 10:17,Carlisle Yard,Lancaster Foods,340226.8,340279.3,,
duty,Dana Okafor,,2027-01-04 09:32,2027-01-04 10:02,Hagerstown Depot,,,,,
move,Walt Brennan,207,2027-01-04 09:44,2027-01-04 11:22,Hagerstown Depot,Altoona Mill,411883.0,411966.3,,
duty,Priya Nair,,2027-01-04 09:49,2027-01-04 10:49,Baltimore Port,,,,,
move,Dana Okafor,214,2027-01-04 10:02,2027-01-04 11:38,Hagerstown Depot,Baltimore Port,286609.6,286691.5,,
duty,June Kowalski,,2027-01-04 10:17,2027-01-04 11:37,Lancaster Foods,,,,,
duty,Luis Herrera,,2027-01-04 10:43,2027-01-04 11:53,Carlisle Yard,,,,,
move,Priya Nair,230,2027-01-04 10:49,2027-01-04 13:17,Baltimore Port,Allentown Yard,88862.4,88987.8,,
duty,Walt Brennan,,2027-01-04 11:22,2027-01-04 12:37,Altoona Mill,,,,,
move,June Kowalski,236,2027-01-04 11:37,2027-01-04 12:51,Lancaster Foods,Allentown Yard,340279.3,340342.1,,
duty,Dana Okafor,,2027-01-04 11:38,2027-01-04 12:08,Baltimore Port,,,,,
move,Luis Herrera,221,2027-01-04 11:53,2027-01-04 13:51,Carlisle Yard,Allentown Yard,193157.6,193257.5,,
move,Dana Okafor,214,2027-01-04 12:08,2027-01-04 14:36,Baltimore Port,Allentown Yard,286691.5,286816.9,,
move,Walt Brennan,207,2027-01-04 12:37,2027-01-04 14:16,Altoona Mill,Carlisle Yard,411966.3,412050.7,,
duty,June Kowalski,,2027-01-04 12:51,2027-01-04 14:11,Allentown Yard,,,,,
duty,Priya Nair,,2027-01-04 13:17,2027-01-04 13:32,Allentown Yard,,,,,
duty,Luis Herrera,,2027-01-04 13:51,2027-01-04 15:01,Allentown Yard,,,,,
duty,Tess Lindqvist,,2027-01-04 14:00,2027-01-04 22:30,Carlisle Yard,,,,,
move,June Kowalski,236,2027-01-04 14:11,2027-01-04 16:09,Allentown Yard,Carlisle Yard,340342.1,340442.0,,
duty,Walt Brennan,,2027-01-04 14:16,2027-01-04 14:31,Carlisle Yard,,,,,
duty,Dana Okafor,,2027-01-04 14:36,2027-01-04 15:06,Allentown Yard,,,,,
move,Luis Herrera,221,2027-01-04 15:01,2027-01-04 16:23,Allentown Yard,Scranton Depot,193257.5,193326.9,,
move,Dana Okafor,214,2027-01-04 15:06,2027-01-04 16:20,Allentown Yard,Lancaster Foods,286816.9,286879.7,,
duty,June Kowalski,,2027-01-04 16:09,2027-01-04 16:24,Carlisle Yard,,,,,
duty,Dana Okafor,,2027-01-04 16:20,2027-01-04 16:50,Lancaster Foods,,,,,
duty,Luis Herrera,,2027-01-04 16:23,2027-01-04 17:38,Scranton Depot,,,,,
move,Dana Okafor,214,2027-01-04 16:50,2027-01-04 17:21,Lancaster Foods,York Cold Storage,286879.7,286906.2,,
move,,214,2027-01-04 17:30,2027-01-04 18:22,York Cold Storage,Carlisle Yard,286906.2,286938.7,,
seen,Dana Okafor,,2027-01-04 18:28,,Carlisle Yard,,,,,
seen,Marcus Tate,,2027-01-04 23:10,,Carlisle Yard,,,,,
move,,221,2027-01-05 00:40,2027-01-05 00:59,Scranton Depot,Pittston Truck Stop,193326.9,193336.7,,
seen,Luis Herrera,,2027-01-05 01:07,,Pittston Truck Stop,,,,,
duty,Dana Okafor,,2027-01-05 04:15,2027-01-05 04:30,Carlisle Yard,,,,,
move,Dana Okafor,214,2027-01-05 04:30,2027-01-05 05:44,Carlisle Yard,Hagerstown Depot,286938.7,287001.3,,
duty,Dana Okafor,,2027-01-05 05:44,2027-01-05 06:44,Hagerstown Depot,,,,,
duty,Priya Nair,,2027-01-05 06:00,2027-01-05 06:15,Allentown Yard,,,,,
duty,Ray Dombrowski,,2027-01-05 06:00,2027-01-05 14:30,Carlisle Yard,,,,,
move,Priya Nair,230,2027-01-05 06:15,2027-01-05 07:37,Allentown Yard,Scranton Depot,88987.8,89057.2,,
duty,Luis Herrera,,2027-01-05 06:30,2027-01-05 06:45,Pittston Truck Stop,,,,,
move,Dana Okafor,214,2027-01-05 06:44,2027-01-05 07:58,Hagerstown Depot,Carlisle Yard,287001.3,287063.9,,
move,Luis Herrera,221,2027-01-05 06:45,2027-01-05 07:59,Pittston Truck Stop,Allentown Yard,193336.7,193399.2,,
duty,Walt Brennan,,2027-01-05 07:00,2027-01-05 07:15,Carlisle Yard,,,,,
move,Walt Brennan,207,2027-01-05 07:15,2027-01-05 09:00,Carlisle Yard,Baltimore Port,412050.7,412139.7,,
duty,Priya Nair,,2027-01-05 07:37,2027-01-05 10:07,Scranton Depot,,,,,
duty,Dana Okafor,,2027-01-05 07:58,2027-01-05 08:13,Carlisle Yard,,,,,
duty,Luis Herrera,,2027-01-05 07:59,2027-01-05 08:59,Allentown Yard,,,,,
move,Luis Herrera,221,2027-01-05 08:59,2027-01-05 10:13,Allentown Yard,Lancaster Foods,193399.2,193462.0,,
duty,Walt Brennan,,2027-01-05 09:00,2027-01-05 10:10,Baltimore Port,,,,,
move,Priya Nair,230,2027-01-05 10:07,2027-01-05 11:29,Scranton Depot,Allentown Yard,89057.2,89126.6,,
move,Walt Brennan,207,2027-01-05 10:10,2027-01-05 11:22,Baltimore Port,York Cold Storage,412139.7,412201.0,,
move,,236,2027-01-05 10:12,2027-01-05 10:18,Carlisle Yard,Carlisle Yard,340442.0,340442.4,,
duty,Luis Herrera,,2027-01-05 10:13,2027-01-05 11:13,Lancaster Foods,,,,,
move,Luis Herrera,221,2027-01-05 11:13,2027-01-05 12:27,Lancaster Foods,Allentown Yard,193462.0,193524.8,,
duty,Walt Brennan,,2027-01-05 11:22,2027-01-05 12:32,York Cold Storage,,,,,
duty,Priya Nair,,2027-01-05 11:29,2027-01-05 11:44,Allentown Yard,,,,,
duty,Marcus Tate,,2027-01-05 12:00,2027-01-05 18:00,Carlisle Yard,,,,,
duty,Luis Herrera,,2027-01-05 12:27,2027-01-05 12:42,Allentown Yard,,,,,
move,Walt Brennan,207,2027-01-05 12:32,2027-01-05 13:10,York Cold Storage,Carlisle Yard,412201.0,412233.5,,
duty,Walt Brennan,,2027-01-05 13:10,2027-01-05 13:25,Carlisle Yard,,,,,
duty,Tess Lindqvist,,2027-01-05 14:00,2027-01-05 22:30,Carlisle Yard,,,,,
duty,Dana Okafor,,2027-01-06 06:00,2027-01-06 06:15,Carlisle Yard,,,,,
duty,Ray Dombrowski,,2027-01-06 06:00,2027-01-06 14:30,Carlisle Yard,,,,,
move,Dana Okafor,214,2027-01-06 06:15,2027-01-06 08:00,Carlisle Yard,Baltimore Port,287063.9,287152.9,,
duty,Marcus Tate,,2027-01-06 06:30,2027-01-06 09:05,Carlisle Yard,,,,,
duty,Luis Herrera,,2027-01-06 07:00,2027-01-06 07:15,Allentown Yard,,,,,
move,Luis Herrera,221,2027-01-06 07:15,2027-01-06 09:43,Allentown Yard,Baltimore Port,193524.8,193650.2,,
duty,Priya Nair,,2027-01-06 07:30,2027-01-06 07:45,Allentown Yard,,,,,
move,Priya Nair,230,2027-01-06 07:45,2027-01-06 09:43,Allentown Yard,Carlisle Yard,89126.6,89226.5,,
duty,Dana Okafor,,2027-01-06 08:00,2027-01-06 09:20,Baltimore Port,,,,,
move,,236,2027-01-06 09:20,2027-01-06 10:01,Carlisle Yard,Carlisle Yard,340442.4,340463.7,,
move,Dana Okafor,214,2027-01-06 09:20,2027-01-06 10:40,Baltimore Port,Lancaster Foods,287152.9,287221.3,,
move,,207,2027-01-06 09:40,2027-01-06 10:07,Carlisle Yard,Harrisburg Truck Center,412233.5,412252.0,,
duty,Luis Herrera,,2027-01-06 09:43,2027-01-06 10:48,Baltimore Port,,,,,
duty,Priya Nair,,2027-01-06 09:43,2027-01-06 11:08,Carlisle Yard,,,,,
duty,Dana Okafor,,2027-01-06 10:40,2027-01-06 12:00,Lancaster Foods,,,,,
move,Luis Herrera,221,2027-01-06 10:48,2027-01-06 12:00,Baltimore Port,York Cold Storage,193650.2,193711.5,,
move,Priya Nair,230,2027-01-06 11:08,2027-01-06 11:46,Carlisle Yard,York Cold Storage,89226.5,89259.0,,
seen,Marcus Tate,,2027-01-06 11:25,,Harrisburg Truck Center,,,,,
duty,Priya Nair,,2027-01-06 11:46,2027-01-06 13:11,York Cold Storage,,,,,
duty,June Kowalski,,2027-01-06 12:00,2027-01-06 12:15,Carlisle Yard,,,,,
duty,Luis Herrera,,2027-01-06 12:00,2027-01-06 13:05,York Cold Storage,,,,,
move,Dana Okafor,214,2027-01-06 12:00,2027-01-06 13:02,Lancaster Foods,Carlisle Yard,287221.3,287273.8,,
move,June Kowalski,236,2027-01-06 12:15,2027-01-06 13:29,Carlisle Yard,Hagerstown Depot,340463.7,340526.3,,
duty,Dana Okafor,,2027-01-06 13:02,2027-01-06 13:17,Carlisle Yard,,,,,
move,Luis Herrera,221,2027-01-06 13:05,2027-01-06 14:47,York Cold Storage,Allentown Yard,193711.5,193798.3,,
move,Priya Nair,230,2027-01-06 13:11,2027-01-06 14:53,York Cold Storage,Allentown Yard,89259.0,89345.8,,
duty,June Kowalski,,2027-01-06 13:29,2027-01-06 14:24,Hagerstown Depot,,,,,
duty,Tess Lindqvist,,2027-01-06 14:00,2027-01-06 22:30,Allentown Yard,,,,,
move,June Kowalski,236,2027-01-06 14:24,2027-01-06 15:46,Hagerstown Depot,York Cold Storage,340526.3,340596.0,,
duty,Luis Herrera,,2027-01-06 14:47,2027-01-06 15:02,Allentown Yard,,,,,
duty,Priya Nair,,2027-01-06 14:53,2027-01-06 15:08,Allentown Yard,,,,,
duty,June Kowalski,,2027-01-06 15:46,2027-01-06 16:41,York Cold Storage,,,,,
move,June Kowalski,236,2027-01-06 16:41,2027-01-06 17:19,York Cold Storage,Carlisle Yard,340596.0,340628.5,,
duty,June Kowalski,,2027-01-06 17:19,2027-01-06 17:34,Carlisle Yard,,,,,
seen,Priya Nair,,2027-01-06 21:12,,Allentown Yard,,,,,
duty,Dana Okafor,,2027-01-07 06:00,2027-01-07 06:15,Carlisle Yard,,,,,
duty,Ray Dombrowski,,2027-01-07 06:00,2027-01-07 14:30,Carlisle Yard,,,,,
move,Dana Okafor,214,2027-01-07 06:15,2027-01-07 07:54,Carlisle Yard,Altoona Mill,287273.8,287358.2,,
duty,Priya Nair,,2027-01-07 06:30,2027-01-07 06:45,Allentown Yard,,,,,
move,Priya Nair,230,2027-01-07 06:45,2027-01-07 07:59,Allentown Yard,Lancaster Foods,89360.4,89423.2,,
seen,Walt Brennan,,2027-01-07 06:48,,Harrisburg Truck Center,,,,,
duty,Luis Herrera,,2027-01-07 07:00,2027-01-07 07:15,Allentown Yard,,,,,
move,,207,2027-01-07 07:05,2027-01-07 07:51,Harrisburg Truck Center,Lancaster Foods,412252.0,412291.2,,
move,Luis Herrera,221,2027-01-07 07:15,2027-01-07 08:37,Allentown Yard,Scranton Depot,193798.3,193867.7,,
duty,Walt Brennan,,2027-01-07 07:51,2027-01-07 08:41,Lancaster Foods,,,,,
duty,Dana Okafor,,2027-01-07 07:54,2027-01-07 09:54,Altoona Mill,,,,,
duty,Priya Nair,,2027-01-07 07:59,2027-01-07 09:39,Lancaster Foods,,,,,
duty,June Kowalski,,2027-01-07 08:00,2027-01-07 08:15,Carlisle Yard,,,,,
move,June Kowalski,236,2027-01-07 08:15,2027-01-07 10:13,Carlisle Yard,Allentown Yard,340628.5,340728.4,,
duty,Luis Herrera,,2027-01-07 08:37,2027-01-07 10:07,Scranton Depot,,,,,
move,Walt Brennan,207,2027-01-07 08:41,2027-01-07 10:01,Lancaster Foods,Baltimore Port,412291.2,412359.6,,
move,Priya Nair,230,2027-01-07 09:39,2027-01-07 10:53,Lancaster Foods,Allentown Yard,89423.2,89486.0,,
move,Dana Okafor,214,2027-01-07 09:54,2027-01-07 11:33,Altoona Mill,Carlisle Yard,287358.2,287442.6,,
duty,Walt Brennan,,2027-01-07 10:01,2027-01-07 11:01,Baltimore Port,,,,,
move,Luis Herrera,221,2027-01-07 10:07,2027-01-07 11:29,Scranton Depot,Allentown Yard,193867.7,193937.1,,
duty,June Kowalski,,2027-01-07 10:13,2027-01-07 11:43,Allentown Yard,,,,,
duty,Priya Nair,,2027-01-07 10:53,2027-01-07 11:08,Allentown Yard,,,,,
move,Walt Brennan,207,2027-01-07 11:01,2027-01-07 12:46,Baltimore Port,Carlisle Yard,412359.6,412448.6,,
duty,Dana Okafor,,2027-01-07 11:33,2027-01-07 11:48,Carlisle Yard,,,,,
move,,221,2027-01-07 11:41,2027-01-07 11:45,Allentown Yard,Allentown Yard,193937.1,193937.4,,
move,June Kowalski,236,2027-01-07 11:43,2027-01-07 13:41,Allentown Yard,Carlisle Yard,340728.4,340828.3,,
seen,Luis Herrera,,2027-01-07 11:54,,Allentown Yard,,,,,
duty,Walt Brennan,,2027-01-07 12:46,2027-01-07 13:01,Carlisle Yard,,,,,
duty,June Kowalski,,2027-01-07 13:41,2027-01-07 13:56,Carlisle Yard,,,,,
duty,Tess Lindqvist,,2027-01-07 14:00,2027-01-07 22:30,Allentown Yard,,,,,
