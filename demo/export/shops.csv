town,opened
hull,2019
leeds,2012
york,2021
