analyst,question,count
ann,patients with asthma,212
bo,patients over 60,4810
ann,patients with gout,37
cy,patients under 5,640
ann,patients who smoke,2950
bo,patients seen this year,9120
cy,patients with diabetes,1730
