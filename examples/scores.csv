Essay,Marker,Content,Structure,Language,Style
E001,Sanna,7,8,8,7
E001,Eero,6,9,9,7
E002,Mikko,10,9,9,9
E002,Tuomas,10,10,8,9
E003,Mikko,12,9,10,11
E003,Päivi,10,9,10,10
E004,Sanna,10,11,10,10
E004,Päivi,10,11,11,10
E005,Mikko,11,11,12,12
E005,Päivi,10,11,11,13
E006,Kaisa,12,10,11,12
E006,Sanna,13,11,12,11
E007,Eero,4,7,5,6
E007,Aino,4,5,3,6
E008,Juha,7,6,8,7
E008,Eero,6,7,6,8
E009,Päivi,8,9,10,8
E009,Sanna,9,6,9,8
E010,Stig,9,7,7,8
E010,Linnea,7,5,7,7
E011,Venla,9,7,8,8
E011,Juha,8,9,8,10
E012,Mikko,11,11,9,9
E012,Tuomas,9,10,9,9
E013,Linnea,8,5,8,7
E013,Stig,10,8,10,9
E014,Stig,10,10,11,7
E014,Linnea,9,8,9,8
E015,Eero,7,5,5,5
E015,Päivi,7,9,6,7
E016,Aino,12,11,9,10
E016,Kaisa,11,12,10,11
E017,Eero,5,7,3,4
E017,Juha,5,7,6,4
E018,Mikko,12,10,9,9
E018,Päivi,12,10,8,9
E019,Aino,7,9,4,8
E019,Mikko,10,10,7,9
E020,Tuomas,10,10,9,9
E020,Mikko,10,11,9,10
E021,Aino,7,9,4,7
E021,Mikko,8,8,7,9
E022,Mikko,12,13,13,11
E022,Päivi,11,13,11,10
E023,Eero,10,8,9,9
E023,Aino,9,6,7,7
E024,Päivi,11,12,11,11
E024,Sanna,9,10,10,11
E025,Päivi,7,8,5,6
E025,Eero,7,6,6,5
E026,Sanna,6,4,4,4
E026,Eero,7,3,3,5
E027,Stig,10,10,10,11
E027,Linnea,8,8,8,9
E028,Mikko,9,9,10,10
E028,Aino,8,8,7,9
E029,Juha,12,9,9,11
E029,Venla,10,9,9,9
E030,Aino,8,8,4,8
E030,Juha,8,9,7,8
E031,Aino,10,8,6,9
E031,Juha,9,10,9,9
E032,Juha,9,9,7,9
E032,Tuomas,12,9,7,10
E033,Juha,7,8,8,7
E033,Venla,7,6,8,4
E034,Eero,7,6,6,5
E034,Aino,7,5,4,8
E035,Sanna,9,9,10,9
E035,Kaisa,8,9,8,8
E036,Päivi,9,9,9,10
E036,Eero,8,7,7,9
E037,Eero,8,5,7,7
E037,Juha,8,5,8,6
E038,Aino,6,9,7,10
E038,Kaisa,6,9,8,10
E039,Juha,9,6,8,9
E039,Aino,8,6,6,7
E040,Päivi,10,11,11,12
E040,Mikko,10,10,12,12
E041,Sanna,7,9,8,8
E041,Päivi,8,11,8,9
E042,Sanna,7,10,8,9
E042,Eero,6,9,6,8
E043,Kaisa,10,13,10,12
E043,Tuomas,12,13,10,13
E044,Eero,7,5,7,8
E044,Juha,7,5,6,7
E045,Aino,9,8,8,9
E045,Juha,11,8,9,10
E046,Tuomas,11,12,11,12
E046,Juha,12,12,11,11
E047,Aino,8,11,4,10
E047,Juha,9,10,8,10
E048,Aino,7,7,7,6
E048,Juha,8,9,10,7
E049,Juha,6,4,5,6
E049,Eero,6,4,5,5
E050,Päivi,11,12,9,10
E050,Sanna,10,11,8,9
E051,Juha,8,7,10,10
E051,Aino,8,7,9,8
E052,Juha,11,12,11,12
E052,Tuomas,10,12,10,11
E053,Mikko,10,10,9,9
E053,Tuomas,9,10,9,7
E054,Sanna,9,11,10,11
E054,Tuomas,10,12,10,8
E055,Mikko,10,10,10,10
E055,Aino,8,10,8,9
E056,Linnea,10,11,9,9
E056,Stig,12,13,10,11
E057,Eero,11,9,11,10
E057,Juha,9,10,10,9
E058,Mikko,11,13,11,13
E058,Tuomas,11,11,12,12
E059,Mikko,8,11,9,9
E059,Tuomas,8,10,9,9
E060,Kaisa,12,11,11,10
E060,Tuomas,11,11,12,9
E061,Mikko,5,5,3,4
E061,Päivi,4,7,3,4
E062,Mikko,8,8,7,10
E062,Tuomas,8,7,7,9
E063,Tuomas,10,10,11,12
E063,Kaisa,10,10,10,12
E064,Mikko,11,9,10,9
E064,Aino,9,8,6,9
E065,Tuomas,12,12,14,14
E065,Sanna,12,11,14,15
E066,Aino,10,8,6,8
E066,Kaisa,9,6,8,9
E067,Tuomas,12,13,11,12
E067,Kaisa,11,12,10,10
E068,Eero,9,9,10,10
E068,Sanna,9,8,8,9
E069,Mikko,8,9,11,10
E069,Päivi,8,10,11,8
E070,Kaisa,7,9,9,8
E070,Tuomas,9,8,10,8
E071,Sanna,5,5,5,4
E071,Eero,4,5,5,4
E072,Juha,6,9,9,10
E072,Aino,7,9,6,9
E073,Tuomas,8,13,12,10
E073,Kaisa,9,11,11,10
E074,Päivi,7,9,7,8
E074,Sanna,7,8,7,8
E075,Mikko,11,10,11,11
E075,Tuomas,9,10,11,9
E076,Eero,9,9,12,10
E076,Juha,11,11,11,11
E077,Tuomas,10,9,12,11
E077,Kaisa,9,8,10,11
E078,Päivi,8,11,10,11
E078,Mikko,10,10,12,11
E079,Juha,5,6,7,6
E079,Eero,5,8,6,6
E080,Aino,7,9,6,8
E080,Eero,8,9,8,9
E081,Päivi,10,12,11,12
E081,Mikko,10,11,10,12
E082,Kaisa,9,7,11,10
E082,Tuomas,11,9,10,11
E083,Sanna,9,7,9,8
E083,Eero,8,8,10,8
E084,Eero,7,8,6,6
E084,Juha,5,7,6,8
E085,Juha,10,11,11,10
E085,Tuomas,10,11,10,10
E086,Päivi,5,9,8,8
E086,Eero,5,7,6,9
E087,Kaisa,10,10,12,9
E087,Aino,10,10,9,11
E088,Mikko,5,5,7,5
E088,Päivi,4,7,6,5
E089,Aino,11,10,6,10
E089,Kaisa,9,7,10,8
E090,Tuomas,11,12,10,11
E090,Kaisa,11,10,9,10
E091,Eero,7,7,7,8
E091,Juha,8,7,8,10
E092,Stig,12,8,13,10
E092,Linnea,12,8,10,10
E093,Eero,8,6,7,7
E093,Aino,6,6,5,5
E094,Kaisa,9,9,9,7
E094,Tuomas,10,9,9,8
E095,Mikko,10,8,8,10
E095,Aino,8,7,5,8
E096,Sanna,12,9,11,11
E096,Kaisa,11,9,11,12
E097,Eero,5,8,8,9
E097,Sanna,6,6,8,10
E098,Juha,7,7,7,8
E098,Eero,8,5,6,10
E099,Päivi,6,6,4,5
E099,Eero,5,4,6,4
E100,Kaisa,9,11,11,12
E100,Aino,9,11,8,12
E101,Juha,10,8,10,10
E101,Tuomas,11,9,8,9
E102,Aino,9,7,7,9
E102,Eero,9,8,8,10
E103,Stig,6,6,6,6
E103,Linnea,7,5,5,6
E104,Aino,9,11,6,8
E104,Kaisa,7,10,10,9
E105,Aino,7,10,7,11
E105,Kaisa,7,10,9,11
E106,Kaisa,11,13,13,11
E106,Aino,11,14,12,11
E107,Kaisa,7,8,7,7
E107,Tuomas,8,8,7,7
E108,Sanna,5,7,6,8
E108,Päivi,7,8,9,7
E109,Kaisa,10,9,10,9
E109,Aino,10,10,7,10
E110,Sanna,14,13,13,14
E110,Kaisa,14,12,12,13
E111,Juha,8,10,9,9
E111,Aino,7,9,7,8
E112,Linnea,7,10,9,10
E112,Stig,8,11,10,10
E113,Sanna,9,11,10,9
E113,Kaisa,9,10,10,9
E114,Mikko,10,8,6,10
E114,Päivi,6,9,7,9
E115,Päivi,8,8,7,8
E115,Mikko,8,8,7,9
E116,Sanna,3,2,1,5
E116,Eero,3,2,1,5
E117,Eero,9,12,11,9
E117,Sanna,10,12,12,7
E118,Kaisa,11,12,12,13
E118,Sanna,13,11,13,13
E119,Aino,12,11,9,10
E119,Kaisa,11,11,10,9
E120,Sanna,10,11,13,11
E120,Kaisa,9,11,11,11
E121,Päivi,8,9,10,8
E121,Mikko,9,8,10,8
E122,Juha,11,10,10,11
E122,Tuomas,11,10,10,13
E123,Päivi,7,11,10,9
E123,Sanna,7,9,9,9
E124,Tuomas,10,11,12,12
E124,Kaisa,8,13,11,11
E125,Aino,10,10,9,9
E125,Kaisa,11,10,11,9
E126,Aino,9,10,8,8
E126,Juha,10,8,9,8
E127,Juha,8,8,7,9
E127,Eero,9,9,7,8
E128,Tuomas,10,9,9,11
E128,Juha,10,9,9,11
E129,Aino,6,6,5,8
E129,Mikko,8,7,8,9
E130,Linnea,11,8,9,10
E130,Stig,11,9,10,11
E131,Sanna,6,7,8,9
E131,Tuomas,6,7,7,8
E132,Linnea,9,8,7,7
E132,Stig,10,9,8,10
E133,Sanna,6,7,7,6
E133,Eero,6,7,8,5
E134,Eero,8,9,8,5
E134,Sanna,7,8,7,5
E135,Linnea,10,9,11,11
E135,Stig,11,10,12,10
E136,Linnea,10,9,11,11
E136,Stig,10,9,11,11
E137,Juha,10,11,10,12
E137,Tuomas,12,11,11,13
E138,Tuomas,9,10,8,8
E138,Juha,9,11,8,8
