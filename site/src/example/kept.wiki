{{Infobox body of water
| name         =
| image        =
| region       =
| country      =
| coordinates  =
| origin       =
| inflow       =
| outflow      =
| area_km2     =
| max_depth_m  =
| mean_depth_m =
| elevation_m  =
| islands      =
}}
