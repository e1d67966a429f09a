<!-- article: Crater Lake -->
{{Short description|Caldera lake in Oregon}}
{{Infobox lake
| lake_name    = Crater Lake
| photo        = Crater Lake in winter.jpg
| location     = [[Oregon]], United States
| lat          = 42.94
| long         = -122.11
| lake_type    = [[Volcanic]]
| outlet       = <!-- it has none -->
| surface_area = 20.6 sq mi
| max_depth    = 1,949 ft<ref>{{cite web|title=Sonar survey|year=2000}}</ref>
| avg_depth    = 1,148 ft
| altitude     = 6,178 ft
| border_color = navy
}}
'''Crater Lake''' fills the [[caldera]] that was left when [[Mount Mazama]] collapsed.

[[Category:Lakes of Oregon]]
<!-- article: Lake Tahoe -->
{{Infobox lake
| lake_name    = Lake Tahoe
| photo        = Emerald Bay.jpg
| location     = [[California]], [[Nevada]], United States
| lat          = 39.09
| long         = -120.04
| lake_type    = [[Tectonic]]
| inlets       = [[Upper Truckee River]]
| outlet       = [[Truckee River]]
| surface_area = {{convert|191|sqmi|km2}}
| max_depth    = 1,645 ft
| avg_depth    = 1,000 ft
| altitude     = 6,225 ft
}}
'''Lake Tahoe''' straddles a state line in the [[Sierra Nevada]].
<!-- article: Loch Ness -->
{{Infobox lake
| lake_name    = Loch Ness
| photo        = Urquhart Castle and Loch Ness.jpg
| location     = [[Highland]], Scotland
| lat          = 57.30
| long         = -4.45
| lake_type    = [[Glacial]]
| inlets       = [[River Oich]]
| outlet       = [[River Ness]]
| surface_area = 22 sq mi
| max_depth    = 755 ft
| max_depth_m  = 227
| avg_depth    = 433 ft
| altitude     = 52 ft
}}
'''Loch Ness''' lies along the [[Great Glen]]. Surveys disagree about its depth, and about what lives in it.
<!-- article: Windermere -->
{{Infobox lake
| lake_name    = Windermere
| photo        = Windermere from Orrest Head.jpg
| location     = [[Cumbria]], England
| lat          = 54.36
| long         = -2.94
| lake_type    = [[Glacial]]
| inlets       = [[River Brathay|Brathay]], [[River Rothay|Rothay]]
| outlet       = [[River Leven, Cumbria|River Leven]]
| surface_area = 14.73 km<sup>2</sup>
| max_depth    = 210 ft
| max_depth_m  = 64
| altitude     = 128 ft
}}
'''Windermere''' is a [[ribbon lake]] in the [[Lake District]].
<!-- article: Walden Pond -->
{{infobox_lake|lake_name=Walden Pond|location=[[Massachusetts]], United States|lat=42.44|long=-71.34|lake_type=[[Glacial]]|surface_area=61 acres|max_depth=102 ft|freezes=January to March}}
'''Walden Pond''' was sounded by [[Henry David Thoreau]] with a cod line and a stone.
<!-- article: Great Salt Lake -->
{{Infobox lake
| lake_name    = Great Salt Lake
| photo        = Great Salt Lake from orbit.jpg
| location     = [[Utah]], United States
| lat          = 41.17
| long         = -112.58
| lake_type    = [[Tectonic]]
| inlets       = [[Bear River]]
| outlet       =
| surface_area = 950–3,300 sq mi
| max_depth    = 33 ft
| avg_depth    = about 16 ft in a wet year
| altitude     = 4,200 ft
}}
The '''Great Salt Lake''' is so shallow that its area changes greatly from year to year.
<!-- article: Lake Louise -->
{{Infobox lake
| lake_name    = Lake Louise
| photo        = Lake Louise at dawn.jpg
| location     = [[Alberta]], Canada
| lat          = 51.41
| long         = -116.23
| lake_type    = [[Glacial]]
| outlet       = [[Louise Creek]]
| surface_area = 0.31 sq mi
| max_depth    = 230 ft
| altitude     = 5,680 ft
| freezes      = November to June
| border_color = turquoise
}}
'''Lake Louise''' takes its color from [[rock flour]].
<!-- article: Lake Bled -->
{{Infobox lake
| lake_name    = Lake Bled
| photo        = Bled Island.jpg
| location     = [[Upper Carniola]], Slovenia
| lat          = 46.36
| long         =
| lake_type    = [[Glacial]]
| surface_area = 145 ha
| max_depth_m  = 29.5
| altitude     = 475 m
}}
'''Lake Bled''' surrounds a small island with a church.
<!-- article: Lake Taupō -->
{{Infobox lake
| lake_name    = Lake Taupō
| photo        = Taupō shore.jpg
| location     = [[Waikato]], New Zealand
| lat          = -38.81
| long         = 175.91
| lake_type    = [[Volcanic]]
| inlets       = [[Tongariro River]]
| outlet       = [[Waikato River]]
| surface_area = 238 sq mi
| max_depth    = 610 ft
| avg_depth    = 360 ft
| altitude     = 1,168 ft
}}
'''Lake Taupō''' lies in the caldera of a [[supervolcano]].
<!-- article: Loch Lomond -->
{{Infobox lake
| lake_name    = Loch Lomond
| location     = [[Stirling]], Scotland
| lat          = 56.08
| long         = -4.58
| lake_type    = [[Glacial]]
| inlets       = [[Endrick Water]]
| outlet       = [[River Leven]]
| surface_area = 27 sq mi
| max_depth    = 620 ft
| avg_depth    = 121 ft
| altitude     = 25 ft
| island       = [[Inchmurrin]]
}}
'''Loch Lomond''' crosses the [[Highland Boundary Fault]].
<!-- An older {{Infobox lake|max_depth=600 ft}} was here. -->
<!-- article: Mono Lake -->
{{Infobox lake
| lake_name    = Mono Lake
| photo        = Tufa towers.jpg
| location     = [[California]], United States
| lat          = 38.02
| long         = -119.01
| lake_type    = [[Tectonic]]
| inlets       = [[Rush Creek]]
| surface_area = 45,133 acres
| max_depth    = 159 ft
| avg_depth    = 57 ft
| altitude     = 6,383 ft
| altitude     = 6,379 ft
}}
'''Mono Lake''' is known for its towers of [[tufa]].
<!-- article: Lake Placid -->
{{Infobox lake
| lake_name    = Lake Placid
| location     = [[New York]], United States
| lat          = 44.32
| long         = -73.97
| surface_area = 2,170 acres
| avg_depth    = 50 ft
| altitude     = 1,857 ft
| border_color = teal
}}
'''Lake Placid''' lies at the foot of [[Whiteface Mountain]].
<!-- article: Loch Morar -->
{{Infobox body of water
| name         = Loch Morar
| image        = Loch Morar.jpg
| region       = [[Highland]]
| country      = Scotland
| coordinates  = {{coord|56.95|-5.67}}
| origin       = [[Glacial]]
| outflow      = [[River Morar]]
| area_km2     = 26.7
| max_depth_m  = 310
| mean_depth_m = 87
| elevation_m  = 9
}}
'''Loch Morar''' is the deepest lake in the British Isles.
<!-- article: Ullswater -->
{{Infobox body of water
| name        = Ullswater
| image       = Ullswater from Gowbarrow.jpg
| region      = [[Cumbria]]
| country     = England
| coordinates = {{coord|54.58|-2.88}}
| origin      = [[Glacial]]
| inflow      = [[Goldrill Beck]]
| outflow     = [[River Eamont]]
| area_km2    = 8.9
| max_depth_m = 63
| elevation_m = 145
| islands     = [[Norfolk Island, Ullswater|Norfolk Island]]
}}
'''Ullswater''' winds through the [[Lake District]].
<!-- article: Paulina Lake -->
{{Infobox body of water
| name         = Paulina Lake
| region       = [[Oregon]]
| country      = United States
| coordinates  = {{coord|43.72|-121.26}}
| origin       = [[Volcanic]]
| outflow      = [[Paulina Creek]]
| area_km2     = 6.2
| max_depth_m  = 76
| mean_depth_m = 50
| elevation_m  = 1930
}}
'''Paulina Lake''' is one of two lakes in [[Newberry Volcano]].
<!-- article: Maligne Lake -->
{{Infobox body of water
| name        = Maligne Lake
| image       = Spirit Island.jpg
| region      = [[Alberta]]
| country     = Canada
| coordinates = {{coord|52.66|-117.53}}
| origin      = [[Glacial]]
| inflow      = [[Maligne River]]
| area_km2    = 19.7
| max_depth_m = 97
| elevation_m = 1670
| islands     = [[Spirit Island]]
}}
'''Maligne Lake''' is in [[Jasper National Park]].
