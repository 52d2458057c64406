 _totl,_time| __lat,__deg| __lon,__deg| __alt,ftmsl| _Vind,_kias|     nose,lb|     left,lb|    right,lb|
      5321.4|          52|    -1.01893|       792.5|          68|         0.0|         0.0|         0.0|
      5322.4|          52|     -1.0184|       780.2|          71|         0.0|         0.0|         0.0|
      5323.4|          52|    -1.01784|       767.9|          74|         0.0|         0.0|         0.0|
      5324.4|          52|    -1.01727|       755.7|          77|         0.0|         0.0|         0.0|
      5325.4|          52|    -1.01667|       743.4|          79|         0.0|         0.0|         0.0|
      5326.4|          52|    -1.01608|       731.1|          79|         0.0|         0.0|         0.0|
      5327.4|          52|    -1.01549|       719.2|          79|         0.0|         0.0|         0.0|
      5328.4|          52|     -1.0149|       707.5|          79|         0.0|         0.0|         0.0|
      5329.4|          52|    -1.01431|       696.1|          79|         0.0|         0.0|         0.0|
      5330.4|          52|    -1.01372|       684.8|          79|         0.0|         0.0|         0.0|
      5331.4|          52|    -1.01312|       673.8|          79|         0.0|         0.0|         0.0|
      5332.4|          52|    -1.01253|       662.9|          79|         0.0|         0.0|         0.0|
      5333.4|          52|    -1.01194|       652.2|          79|         0.0|         0.0|         0.0|
      5334.4|          52|    -1.01135|       641.6|          79|         0.0|         0.0|         0.0|
      5335.4|          52|    -1.01076|       631.1|          79|         0.0|         0.0|         0.0|
      5336.4|          52|    -1.01016|       620.8|          79|         0.0|         0.0|         0.0|
      5337.4|          52|    -1.00957|       610.6|          79|         0.0|         0.0|         0.0|
      5338.4|          52|    -1.00898|       600.4|          79|         0.0|         0.0|         0.0|
      5339.4|          52|    -1.00839|       590.4|          79|         0.0|         0.0|         0.0|
      5340.4|          52|     -1.0078|       580.4|          79|         0.0|         0.0|         0.0|
      5341.4|          52|    -1.00721|       570.4|          79|         0.0|         0.0|         0.0|
      5342.4|          52|    -1.00661|       560.6|          79|         0.0|         0.0|         0.0|
      5343.4|          52|    -1.00602|       550.8|          79|         0.0|         0.0|         0.0|
      5344.4|          52|    -1.00543|         541|          79|         0.0|         0.0|         0.0|
      5345.4|          52|    -1.00484|       531.3|          79|         0.0|         0.0|         0.0|
      5346.4|          52|    -1.00425|       521.6|          79|         0.0|         0.0|         0.0|
      5347.4|          52|    -1.00366|         512|          79|         0.0|         0.0|         0.0|
      5348.4|          52|    -1.00306|       502.4|          79|         0.0|         0.0|         0.0|
      5349.4|          52|    -1.00247|       492.8|          79|         0.0|         0.0|         0.0|
      5350.4|          52|    -1.00188|       483.2|          79|         0.0|         0.0|         0.0|
      5351.4|          52|    -1.00129|       473.7|          79|         0.0|         0.0|         0.0|
      5352.4|          52|     -1.0007|       464.2|          79|         0.0|         0.0|         0.0|
      5353.4|          52|     -1.0001|       454.7|          79|         0.0|         0.0|         0.0|
      5354.4|          52|    -0.99951|       445.2|          79|         0.0|         0.0|         0.0|
      5355.4|          52|    -0.99892|       435.7|          79|         0.0|         0.0|         0.0|
      5356.4|          52|    -0.99833|       426.3|          79|         0.0|         0.0|         0.0|
      5357.4|          52|    -0.99774|       416.9|          79|         0.0|         0.0|         0.0|
      5358.4|          52|    -0.99718|       412.5|          75|         0.0|         0.0|       812.6|
      5359.4|          52|    -0.99664|       422.6|          71|         0.0|         0.0|         0.0|
      5360.4|          52|    -0.99614|       412.5|          67|       812.6|         0.0|         0.0|
      5361.4|          52|    -0.99567|         423|          63|         0.0|         0.0|         0.0|
      5362.4|          52|    -0.99523|       412.5|          59|         0.0|       812.6|         0.0|
      5363.4|          52|    -0.99482|       412.5|          55|       812.6|         0.0|         0.0|
      5364.4|          52|    -0.99443|       412.5|          51|         0.0|         0.0|       812.6|
      5365.4|          52|    -0.99408|       412.5|          47|         0.0|       812.6|         0.0|
      5366.4|          52|    -0.99376|       412.5|          43|       812.6|         0.0|         0.0|
      5367.4|          52|    -0.99347|       412.5|          39|         0.0|         0.0|       812.6|
      5368.4|          52|    -0.99321|       412.5|          35|         0.0|       812.6|         0.0|
      5369.4|          52|    -0.99297|       412.5|          31|       812.6|         0.0|         0.0|
      5370.4|          52|    -0.99277|       412.5|          27|         0.0|         0.0|       812.6|
      5371.4|          52|     -0.9926|       412.5|          23|         0.0|       812.6|         0.0|
      5372.4|          52|    -0.99246|       412.5|          19|       812.6|         0.0|         0.0|
      5373.4|          52|    -0.99234|       412.5|          15|         0.0|         0.0|       812.6|
      5374.4|          52|    -0.99226|       412.5|          11|         0.0|       812.6|         0.0|
      5375.4|          52|    -0.99221|       412.5|           7|       812.6|         0.0|         0.0|
      5376.4|          52|    -0.99219|       412.5|           3|         0.0|         0.0|       812.6|
      5377.4|          52|    -0.99219|       412.5|           0|         0.0|       812.6|         0.0|
      5378.4|          52|    -0.99219|       412.5|           0|       812.6|         0.0|         0.0|
      5379.4|          52|    -0.99219|       412.5|           0|         0.0|         0.0|       812.6|
      5380.4|          52|    -0.99219|       412.5|           0|         0.0|       812.6|         0.0|
      5381.4|          52|    -0.99219|       412.5|           0|       812.6|         0.0|         0.0|
