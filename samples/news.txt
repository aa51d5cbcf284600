00:00:02	66-181	>> S1	ok	Good evening. The harbor bridge is closed by bad weather.
00:00:06	186-304	>> S2	damaged	Winds here have reached forty knots, and fe�ries have stopped.
00:00:16	491-607	>> S3	ok	The bridge opened in 1961, after nine years of work, and has closed only twice.
00:00:25	777-819	S3	ok	Both times were in January.
