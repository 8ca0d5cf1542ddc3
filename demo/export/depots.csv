site,pallets
hull,800
leeds,1500
york,650
