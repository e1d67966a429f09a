{{Infobox lake
| lake_name    =
| photo        =
| location     =
| lat          =
| long         =
| lake_type    =
| inlets       =
| outlet       =
| surface_area =
| max_depth    =
| max_depth_m  =
| avg_depth    =
| altitude     =
| freezes      =
| border_color =
}}
